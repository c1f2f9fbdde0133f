// The year's meetings, numbered as they are on the chart.
import ./drafts { draft_for }
import ./editing
import ./highlight
import ./meetings { Meeting, Outcome }
import ./pair_name { PairName }
import ./phrases
import ./planner
import ./row_button { RowButton }

pub view MeetingList() {
  live undecided = planner.shown.undecided_count()

  <section class="meetings">
    <header>
      <h2>"Meetings in {planner.year}"</h2>
      if @undecided > 0 { <p class="urgent">"{@undecided} for you to decide"</p> }
    </header>
    if planner.shown.meetings.is_empty() {
      <p class="empty">"No fixed feast meets a movable one this year."</p>
    }
    <ol class="entries">
      for i, meeting in planner.shown.meetings key i {
        <MeetingEntry number={i + 1} meeting={meeting}/>
      }
    </ol>
  </section>
}

view MeetingEntry(number: Int, meeting: Meeting) {
  live is_undecided = meeting.outcome is :undecided(_)
  live title = phrases.title(planner.records, meeting.pair, days: meeting.rule?.days else :any_day)

  // Two meetings of one pair may go by the same rule, or by none.
  live is_repeated = planner.shown.meetings.count(other => other.pair == meeting.pair) > 1

  <li
    id="meeting-{number}"
    tabindex="-1"
    class={outcome_class(meeting.outcome)}
    class.lit={highlight.lit == meeting.pair}
    on.pointerenter={highlight.light(meeting.pair)}
    on.pointerleave={highlight.light(none)}
  >
    <span class="medal">"{number}"</span>
    <div>
      <h3><PairName pair={meeting.pair}/></h3>
      <p class="when">{planner.dates.span(meeting.shared)}</p>
      <p class="outcome">{phrases.outcome(planner.records, meeting, planner.dates)}</p>
      if phrases.grounds(meeting) is some(grounds) { <p class="grounds">{grounds}</p> }
    </div>
    <RowButton
      label={if @is_undecided { "Decide" } else { "Change rule" }}
      subject={
        if @is_repeated { "{@title} ({planner.dates.span(meeting.shared)})" } else { @title }
      }
      is_primary={@is_undecided}
      on.press={editing.open(:rule(draft_for(meeting, planner.shown)))}
    />
  </li>
}

// A meeting's medal has the same color here and on the chart.
pub table outcome_class(outcome: Outcome) -> Literal {
  :undecided(_)                      => "undecided"
  :combined(_)                       => "combined"
  :usual_books or :transferred(_, _) => "settled"
}
