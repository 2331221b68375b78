// Bursts: runs of pictures that one device took within seconds.
import ./pace
import ./rolls { Picture }
import ./spans { Span }

// Returns, for each picture of the occasion, the position of the first picture of its burst.
// Another device may shoot meanwhile, so a burst's pictures needn't be neighbors in the roll.
pub fn find_leaders(pictures: [Picture], occasion: Span) -> List<Size> {
  require occasion.end <= pictures.size
  claim result.size == occasion.size()
  claim every leader in result { occasion.has(leader) }

  limit = pace.burst_limit(rolls.pauses(pictures[occasion.start..occasion.end]))
  var leaders = List<Size>(), latest_by_device = Map<Text, Size>()
  for at in occasion.start..occasion.end {
    picture = pictures[at]
    if latest_by_device.get(picture.device) is some(latest)
        and picture.time - pictures[latest].time <= limit {
      leaders.push(leaders[latest - occasion.start])
    } else {
      leaders.push(at)
    }

    latest_by_device[picture.device] = at
  }

  leaders
}
