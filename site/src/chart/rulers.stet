// The two scales of the chart: the months, which stay, and the weeks from Pascha, which slide.
import ../calendar { Month }
import ../days { Span, is_sunday }
import ../planner
import ../seasons
import ../words
import ./scale { Stretch, Zoom }

pub view MonthRuler(zoom: Zoom) {
  <div class="ruler months" aria-hidden="true">
    for month in 1..=12 { <MonthScale month={month} zoom={zoom}/> }
  </div>
}

view MonthScale(month: Month, zoom: Zoom) {
  live span = planner.records.calendar.month_span(planner.year, month)

  <Stretch class="month" span={@span} origin={planner.shown.span.first}>
    <b>{words.month_name(month)}</b>
    for day in @span.first..=@span.last {
      if zoom == :days or is_sunday(day) {
        <Stretch
          class="tick"
          class.sunday={is_sunday(day)}
          span={Span.of_day(day)}
          origin={@span.first}
        >
          "{day - @span.first + 1}"
        </Stretch>
      }
    }
  </Stretch>
}

pub view PaschaRuler() {
  <div class="ruler weeks" aria-hidden="true">
    for week in -(seasons.max_days_before / 7)..=seasons.max_days_after / 7 {
      offset = week * 7
      <Stretch class="tick" span={Span.of_day(offset)} origin={0}>
        if offset < 0 { "−{-offset}" } else if offset > 0 { "{offset}" } else { "0" }
      </Stretch>
    }
  </div>
}
