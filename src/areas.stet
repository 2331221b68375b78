// Gathers places into areas about the size of a city.
import ./places { Cell, Place, km }

pub const radius = 25 * km

// Numbers each place's area, from 0. A place that isn't near any area's center starts a new one.
pub fn assign(visited: [Place]) -> List<Size> {
  claim result.size == visited.size

  var centers = List<Place>(), by_cell = Map<Cell, List<Size>>(), areas = List<Size>()
  for place in visited {
    candidates = by_cell.get(place.cell(radius))
        ?.filter(area => centers[area].is_within(radius, place))
      else []
    if candidates.min_by(area => centers[area].squared_distance(place)) is some(nearest) {
      areas.push(nearest)
      continue
    }

    for cell in place.cell(radius).with_neighbors() {
      by_cell.get_or_insert(cell, []).push(centers.size)
    }

    areas.push(centers.size)
    centers.push(place)
  }

  areas
}
