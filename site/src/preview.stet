// Says what would come of a year if a rule were saved. The trial house and plan have that rule, and
// the present plan doesn't.
import ./calendar { Year }
import ./days { Day }
import ./house { House }
import ./meetings { Meeting }
import ./phrases
import ./placing { Observance }
import ./plan { Plan, plan_year }
import ./rules { Pair, Rule }
import ./words { Dates }

pub data Preview { lines: List<Text>, warnings: List<Text> }

// Returns none if the rule would be refused.
pub fn preview(house: House, original: Rule?, rule: Rule, year: Year) -> Preview? {
  var trial_house = copy house
  trial_house.revise_rule(original, rule) catch _ { return none }

  trial_plan = plan_year(trial_house, year)
  dates = Dates { calendar: house.calendar, year }
  var lines = own_meetings(trial_house, trial_plan, rule, dates)
  for meeting in caused_by(rule, trial_house, trial_plan) {
    lines.push(
      "Its transfer causes a meeting: {phrases.title(house, meeting.pair)}, {dates.span(meeting.shared)}."
    )
  }

  if house.rules.any(other => other.has_scope_of(rule) and other != original) {
    lines.push(
      "This replaces another rule of these two seasons, the one for {phrases.scope(rule)}."
    )
  }

  present_plan = plan_year(house, year)
  Preview {
    lines,
    warnings: undone_transfers(rule.pair, original, present_plan, trial_plan, dates)
      + dropped_booklets(house, present_plan, trial_plan),
  }
}

// Where two seasons meet twice, a rule that's meant for the second meeting may take the first from
// its transfer. A change to the transfer's own rule needs no warning.
fn undone_transfers(
  pair: Pair,
  original: Rule?,
  present_plan: Plan,
  trial_plan: Plan,
  dates: Dates,
) -> List<Text> {
  if present_plan.meetings.count(meeting => meeting.pair == pair) < 2 { return [] }

  var warnings = List<Text>()
  for i, was in present_plan.observances {
    // No rule changes which observances there are, or their order.
    placed = trial_plan.observances[i]
    undone = was.transfers.first_where(
      made => made.rule.pair == pair and placed.transfers.all(kept => kept.to != made.to)
    ) else continue
    if undone.rule == original or placed.kept() == was.kept() { continue }

    warnings.push(
      "This would undo the transfer of {was.season.name} to {dates.span(undone.to)}. It would be kept on {dates.span(placed.kept())}."
    )
  }

  warnings
}

// A booklet that's begun may leave the list, even if it's for another pair.
fn dropped_booklets(house: House, present_plan: Plan, trial_plan: Plan) -> List<Text> {
  dropped = present_plan.jobs.filter(
    job => job.start != :unmarked
      and trial_plan.jobs.all(kept => kept.need.booklet != job.need.booklet)
  )
  dropped.map(
    job => "“{phrases.booklet_title(house, job.need.booklet)}” is begun, but would no longer be needed in {present_plan.year}."
  )
}

fn own_meetings(trial_house: House, trial_plan: Plan, rule: Rule, dates: Dates) -> List<Text> {
  found = trial_plan.meetings.filter(meeting => meeting.pair == rule.pair)
  if found.is_empty() { return ["They don’t meet in {trial_plan.year}."] }

  each_outcome = found.map(meeting => phrases.outcome(trial_house, meeting, dates))
  outcomes = "In {trial_plan.year}: {each_outcome.join(" ")}"
  if found.any(meeting => meeting.rule == rule) { return [outcomes] }

  found.map(meeting => {
    day = meeting.shared.first
    "This rule doesn’t decide {trial_plan.year}’s meeting, on {dates.with_weekday(day)} ({words.from_pascha(day - trial_plan.pascha)})."
  }) + [outcomes]
}

// These are on the days that the rule moves a season onto, or wouldn't begin on their day if it
// moved none. The first kind counts even where another rule would have made the same transfer.
fn caused_by(rule: Rule, take trial_house: House, trial_plan: Plan) -> List<Meeting> {
  if not trial_plan.meetings.any(met => is_parted_by(rule, met)) { return [] }

  trial_house.revise_rule(none, Rule { ..rule, ruling: :usual_books }) catch _ {
    panic("it replaces a rule that has its scope")
  }

  otherwise = plan_year(trial_house, trial_plan.year).meetings
  trial_plan.meetings.filter(meeting => {
    if is_parted_by(rule, meeting) { return false }

    day = meeting.shared.first
    trial_plan.observances.any(
      placed => meeting.pair.has(placed.season.id) and is_moved_onto(day, placed, rule)
    ) or otherwise.all(other => other.pair != meeting.pair or other.shared.first != day)
  })
}

fn is_parted_by(rule: Rule, meeting: Meeting) -> Bool {
  meeting.rule == rule and meeting.outcome is :transferred(_, _)
}

fn is_moved_onto(day: Day, placed: Observance, rule: Rule) -> Bool {
  at = placed.transfers.find_where(transfer => transfer.rule == rule) else return false
  from = placed.transfers[..at].last()?.to else placed.proper
  placed.transfers[at].to.has(day) and not from.has(day)
}
