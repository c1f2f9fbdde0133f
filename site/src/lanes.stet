// Stacks the things on a chart in lanes, so that none covers another.
import ./days { Day, Span }

pub data Lanes { of: List<Size>, count: Size }

// Gives each span the first lane that's free. It uses the fewest if the spans are in order.
pub fn pack(spans: [Span]) -> Lanes {
  var ends = List<Day>(), lanes = List<Size>()
  for span in spans {
    lane = ends.find_where(end => end < span.first) else ends.size
    if lane == ends.size { ends.push(span.last) } else { ends[lane] = span.last }
    lanes.push(lane)
  }

  Lanes { of: lanes, count: ends.size }
}

expect pack([Span.between(1, 5), Span.between(5, 6), Span.between(6, 9)]).of == [0, 1, 0]

test "spans that overlap never share a lane" (ends: List<(u8, u8)>) {
  spans = ends.map(((one, other)) => Span.between(one, other))
  lanes = pack(spans)
  for i in 0..spans.size {
    expect lanes.of[i] < lanes.count
    for j in 0..i {
      expect lanes.of[i] != lanes.of[j] or spans[i].shared_with(spans[j]) is none
    }
  }
}
