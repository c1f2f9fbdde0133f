// The year as a slide rule. All that belongs to the movable cycle is drawn on one sheet, at its
// distance from Pascha, so a change of year only has to move that sheet.
import ../days { Span }
import ../planner
import ../seasons
import ./desks { Desks }
import ./layer { Layer }
import ./rulers { MonthRuler, PaschaRuler }
import ./scale { Stretch, Zoom }
import ./seam { Seam, Shafts }
import ./zooming

// How far across the window Pascha is put, which leaves room for Lent and its copying.
const pascha_percent = 65

pub view Chart() {
  live zoom = zooming.drawn
  live new_year = planner.shown.span.first
  live pascha_day = planner.shown.pascha - @new_year

  task bring_pascha_into_view {
    restart on @zoom

    _ = await Window.next_frame()
    (width, _) = Window.size()
    pascha_left = max(@pascha_day * @zoom.least_pixels, @pascha_day * width / @zoom.days_across)
    Window.scroll("chart", max(0, pascha_left - width * pascha_percent / 100), 0)
  }

  <section class="chart" aria-label="Chart of the year">
    <div id="chart" tabindex="0" role="group" aria-label="The two cycles">
      <div
        class="year zoom-{@zoom.name}"
        style.--across={@zoom.days_across}
        style.--least="{@zoom.least_pixels}px"
        style.--pascha={@pascha_day}
      >
        <MonthRuler zoom={@zoom}/>
        <div class="cycles">
          <Overlay/>
          <Shafts/>
          <div class="cycle fixed"><Layer cycle={:fixed} origin={@new_year} zoom={@zoom}/></div>
          <Seam zoom={@zoom}/>
          <div class="cycle movable sliding">
            <Layer cycle={:movable} origin={planner.shown.pascha} zoom={@zoom}/>
            <PaschaRuler/>
          </div>
        </div>
        <Desks zoom={@zoom}/>
        if planner.shown.span.has(planner.today) {
          <Stretch class="today" span={Span.of_day(planner.today)} origin={@new_year}>
            <span>"Today"</span>
          </Stretch>
        }
      </div>
    </div>
    <footer>
      <ul class="legend">
        <li class="fixed">"Fixed, by the month"</li>
        <li class="movable">"Movable, from Pascha"</li>
        <li class="met">"Meeting"</li>
        <li class="copying">"Copying"</li>
        <li class="ready">"Ready by"</li>
        <li class="resting">"No copying"</li>
      </ul>
      <p class="hint">"Drag along either cycle to draw a season."</p>
      <div class="segmented" role="group" aria-label="Scale">
        for choice in Zoom.all {
          <button
            class="small"
            aria-pressed={choice == zooming.chosen}
            on.click={zooming.choose(choice)}
          >
            {choice.label}
          </button>
        }
      </div>
    </footer>
  </section>
}

// The translucent sheet that lies over the fixed feasts, tinted wherever a movable season is.
view Overlay() {
  <div class="overlay sliding" aria-hidden="true">
    <Stretch
      class="vellum"
      span={Span.between(-seasons.max_days_before, seasons.max_days_after)}
      origin={0}
    />
    for placed in planner.shown.observances.filter(it => it.season.cycle() == :movable)
        key placed.season.id {
      <Stretch class="wash" span={placed.kept()} origin={planner.shown.pascha}/>
    }
    <Stretch class="pascha" span={Span.of_day(0)} origin={0}>
      <span lang="el">"ΠΑΣΧΑ"</span>
    </Stretch>
  </div>
}
