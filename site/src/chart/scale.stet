// The chart measures in days. Its style sheet decides how wide a day is.
import ../days { Span }

// A day is stretched so that `days_across` of them fill the window, but is never narrower than
// `least_pixels`.
pub table Zoom | label: Str  | days_across: Int | least_pixels: Int {
  year         | "Year"      | 366              | 3
  half         | "Half year" | 200              | 6
  days         | "Days"      | 56               | 20
}

const pixels_per_letter = 7
const label_margin = 16

// Returns the room that a bar takes, with a label that starts where it does.
pub fn Zoom.room_for(self, span: Span, label: Str) -> Span {
  label_days = (label.char_count() * pixels_per_letter + label_margin).ceil_div(@least_pixels)
  Span.between(span.first, max(span.last, span.first + label_days - 1))
}

// An element that covers a span of days, inside one whose left edge is at the day `origin`.
pub view Stretch(span: Span, origin: Int, lane: Int = 0, children: view(), ...div) {
  <div
    class="stretch"
    style.--first={span.first - origin}
    style.--days={span.length()}
    style.--lane={lane}
    ...
  >
    children()
  </div>
}
