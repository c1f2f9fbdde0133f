// The scribes' desks, under the two cycles. Each booklet has a bar for its copying, a diamond on
// the day that it's due, and a thread that runs on to its feast.
import ../days { Span }
import ../highlight
import ../lanes
import ../needs { Need }
import ../phrases
import ../planner
import ./scale { Stretch, Zoom }

pub view Desks(zoom: Zoom) {
  live rests = planner.shown.workdays.rests.filter_map(rest => rest.shared_with(planner.shown.span))

  <div class="desks copying">
    for i, rest in @rests key i {
      <Stretch class="rest" span={rest} origin={planner.shown.span.first}/>
    }
    for scribe, name in planner.records.scribes key scribe {
      <Desk scribe={scribe} name={name} zoom={zoom}/>
    }
  </div>
}

data Work { need: Need, span: Span, label: Text }

fn work_of(scribe: Size) -> List<Work> {
  planner.shown.jobs.filter_map(job => {
    stint = try job.stint
    if stint.scribe != scribe { return none }
    booklet = job.need.booklet
    Work {
      need: job.need,
      span: stint.span,
      label: planner.records.name_of(booklet.fixed) + phrases.days_suffix(booklet.days),
    }
  })
}

fn Work.thread(self) -> Span { Span.between(@span.last, @need.first_sung) }

view Desk(scribe: Size, name: Str, zoom: Zoom) {
  live works = work_of(scribe)
  live packed = lanes.pack(@works.map(work => {
    zoom.room_for(planner.shown.in_sight(work.span), work.label).joined_with(work.thread())
  }))

  <div class="desk">
    <b>{name}</b>
    <div class="lanes" style.--lanes={@packed.count}>
      for i, work in @works key "{planner.year} {i}" { <WorkBar work={work} lane={@packed.of[i]}/> }
    </div>
  </div>
}

view WorkBar(work: Work, lane: Size) {
  live origin = planner.shown.span.first
  live pair = work.need.booklet.pair()
  live title = phrases.booklet_title(planner.records, work.need.booklet)
  live description = "Copy {@title}, {planner.dates.span(work.span)}"

  <Stretch class="thread arriving" span={work.thread()} origin={@origin} lane={lane}/>
  <Stretch
    class="stint arriving"
    class.lit={highlight.lit == @pair}
    span={planner.shown.in_sight(work.span)}
    origin={@origin}
    lane={lane}
    role="img"
    aria-label={@description}
    data-tip={@description}
    on.pointerenter={highlight.light(@pair)}
    on.pointerleave={highlight.light(none)}
  >
    <span>{work.label}</span>
  </Stretch>
  <Stretch
    class="deadline arriving"
    span={Span.of_day(work.need.due)}
    origin={@origin}
    lane={lane}
    data-tip="Ready by {planner.dates.date(work.need.due)}"
  />
}
