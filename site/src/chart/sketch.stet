// The ground behind a cycle's bars, on which a new season is drawn by dragging.
import ../days { Day, Span }
import ../editing
import ../planner
import ../season_drafts { draft_over }
import ../seasons { Cycle }
import ../words { day_count }
import ./scale { Stretch }

// `origin` is the day at the left edge of the layer that it's in.
pub view Sketch(cycle: Cycle, origin: Day) {
  var stroke: (Day, Day)? = none

  live alignment = planner.records.alignment(planner.year)
  live ground = @alignment.extent(cycle)

  fn day_under(pointer: PointerEvent) -> Day {
    share = pointer.x / pointer.width
    @ground.first + (share * F64(@ground.length())).floor().to_int_clamped(0, @ground.length() - 1)
  }

  fn finish() {
    (start, end) = @stroke.take() else return
    if draft_over(Span.between(start, end), cycle, @alignment) is some(draft) {
      editing.open(:season(draft))
    }
  }

  task cancel_at_escape {
    run while @stroke is not none

    await Window.wait_for_key("Escape")
    @stroke = none
  }

  <Stretch class="ground" span={@ground} origin={origin}>
    <div
      on.pointerdown={if event.button == 0 { @stroke = (day_under(event), day_under(event)) }}
      on.pointermove={if @stroke is some((start, _)) { @stroke = (start, day_under(event)) }}
      on.pointerup={finish()}
      on.pointercancel={@stroke = none}
    ></div>
  </Stretch>
  if @stroke is some((start, end)) {
    span = Span.between(start, end)
    <Stretch class="stroke" span={span} origin={origin}>
      <span>"{planner.dates.span(span)}, {day_count(span.length())}"</span>
    </Stretch>
  }
}
