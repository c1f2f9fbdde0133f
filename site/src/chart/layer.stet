// The seasons of one cycle, as bars in lanes.
import ../days { Day, Span }
import ../editing
import ../lanes
import ../placing { Observance }
import ../planner
import ../season_drafts { SeasonDraft }
import ../seasons { Cycle }
import ./scale { Stretch, Zoom }
import ./sketch { Sketch }

// `origin` is the day at the layer's left edge.
pub view Layer(cycle: Cycle, origin: Day, zoom: Zoom) {
  live observances = planner.shown.observances
    .filter(placed => placed.season.cycle() == cycle and is_in_sight(placed))
    .sorted_by(placed => reach(placed, zoom).first)
  live packed = lanes.pack(@observances.map(placed => reach(placed, zoom)))

  <Sketch key={planner.year} cycle={cycle} origin={origin}/>
  <div class="lanes" style.--lanes={@packed.count}>
    for i, placed in @observances key bar_key(placed) {
      <Bar
        placed={placed}
        origin={origin}
        lane={@packed.of[i]}
        is_flipped={is_label_flipped(placed, zoom)}
      />
    }
  </div>
}

fn is_in_sight(placed: Observance) -> Bool {
  placed.kept().shared_with(planner.shown.span) is not none
}

// A bar keeps its key from year to year, so that it glides to its new place. A season that runs
// over New Year has a bar at each end of the chart.
fn bar_key(placed: Observance) -> Text {
  "{placed.season.id} {planner.records.calendar.date_of(placed.proper.first).year - planner.year}"
}

fn room(placed: Observance, zoom: Zoom) -> Span {
  zoom.room_for(planner.shown.in_sight(placed.kept()), placed.season.name)
}

// A label that would run off the end of the year ends where its bar does.
fn is_label_flipped(placed: Observance, zoom: Zoom) -> Bool {
  room(placed, zoom).last > planner.shown.span.last
}

// The room for a bar, its label, and the outline and trail that a transfer leaves behind.
fn reach(placed: Observance, zoom: Zoom) -> Span {
  needed = room(placed, zoom)
  first = if is_label_flipped(placed, zoom) { needed.first - needed.length() } else { needed.first }
  Span.between(first, needed.last).joined_with(placed.proper).joined_with(placed.kept())
}

view Bar(placed: Observance, origin: Day, lane: Size, is_flipped: Bool) {
  live kept = placed.kept()
  live description = "{placed.season.name}, {planner.dates.span(@kept)}"
    + if @kept == placed.proper {
      ""
    } else {
      ", transferred from {planner.dates.span(placed.proper)}"
    }

  if @kept != placed.proper {
    <Stretch
      class="trail"
      span={Span.between(placed.proper.first, @kept.first)}
      origin={origin}
      lane={lane}
    />
    <Stretch class="vacated" span={placed.proper} origin={origin} lane={lane}/>
  }
  <Stretch class="season" span={planner.shown.in_sight(@kept)} origin={origin} lane={lane}>
    <button
      class="plain"
      aria-label={@description}
      data-tip={@description}
      on.click={editing.open(:season(SeasonDraft(placed.season)))}
    >
      <span class.flipped={is_flipped}>{placed.season.name}</span>
    </button>
  </Stretch>
}
