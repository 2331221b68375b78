// Runs of neighboring pictures. Occasions and trips are both made by cutting the roll.

// The pictures from `start` up to, but not including, `end`.
pub data Span { start: Size, end: Size } where start < end

pub fn Span.size(self) -> Size { @end - @start }
pub fn Span.has(self, at: Int) -> Bool { @start <= at < @end }
pub fn Span.contains(self, other: Span) -> Bool { @start <= other.start and other.end <= @end }
pub spec fn Span.overlaps(self, other: Span) -> Bool { @start < other.end and other.start < @end }

// Whether it has both this picture and the one before it.
pub fn Span.straddles(self, at: Int) -> Bool { @start < at < @end }

// Cuts before each position that `starts` marks. The first position starts a span in any case.
pub fn cut(starts: [Bool]) -> List<Span> {
  claim every at in 0..starts.size { result.count(span => span.has(at)) == 1 }
  claim every span in result { is_piece(span, starts) }
  claim are_in_order(result)
  claim every run: Span {
    if is_uncut(run, starts) {
      any span in result { span.contains(run) }
    }
  }

  var spans = List<Span>(), start = 0
  for end in 1..starts.size + 1 {
    invariant every at in 0..starts.size {
      spans.count(span => span.has(at)) == if at < start { 1 } else { 0 }
    }

    if end == starts.size or starts[end] {
      spans.push(Span { start, end })
      start = end
    }
  }

  prove every at in 0..starts.size {
    any span in spans { span.has(at) }
  }

  spans
}

// Each span ends before the next begins, so none overlap.
pub spec fn are_in_order(spans: [Span]) -> Bool {
  every j in 0..spans.size {
    every i in 0..j { spans[i].end <= spans[j].start }
  }
}

// The span runs from one cut to the next.
pub spec fn is_piece(span: Span, starts: [Bool]) -> Bool {
  lies_on_cuts(span, starts) and is_uncut(span, starts)
}

pub spec fn is_uncut(span: Span, starts: [Bool]) -> Bool {
  span.end <= starts.size and every at in span.start + 1..span.end { not starts[at] }
}

pub spec fn lies_on_cuts(span: Span, starts: [Bool]) -> Bool {
  span.end <= starts.size
    and (span.start == 0 or starts[span.start])
    and (span.end == starts.size or starts[span.end])
}

expect cut([]) == []
expect cut([false, false, true]) == [Span { start: 0, end: 2 }, Span { start: 2, end: 3 }]
