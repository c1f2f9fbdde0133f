// Decides the meetings of random houses, and looks at what becomes of their transfers.
import ./fixtures { on_weekdays }
import ./house { House }
import ./placing { Transfer }
import ./plan { plan_year }
import ./preview { preview }
import ./random_houses { random_house }
import ./seasons { Season }
import ./words { Dates }

data SecondMeeting { house: House, plan: Plan, meeting: Meeting }

fn own_transfers(plan: Plan, pair: Pair) -> List<Transfer> {
  plan.observances.flat_map(placed => placed.transfers.filter(made => made.rule.pair == pair))
}

fn second_meetings() -> List<SecondMeeting> {
  var found = List<SecondMeeting>()
  for seed in 0..600 {
    (house, year) = random_house(seed)
    plan = plan_year(house, year)
    for meeting in plan.meetings {
      if meeting.outcome is :transferred(_, _) { continue }
      if own_transfers(plan, meeting.pair).is_empty() { continue }
      found.push(SecondMeeting { house, plan, meeting })
    }
  }

  found
}

test "deciding a second meeting as it's offered settles it, and moves no season" {
  set_time_limit(120s)
  var tried = 0
  for second in second_meetings() {
    (plan, pair, day) = (second.plan, second.meeting.pair, second.meeting.shared.first)

    // No rule can tell apart two meetings that begin on one day, or on one weekday if the second is
    // too far from Pascha. Those are left to the warning.
    is_in_reach = -80 <= day - plan.pascha <= 230
    is_apart = own_transfers(plan, pair).all(
      made => made.shared.first != day
        and (is_in_reach or weekday(made.shared.first) != weekday(day))
    )
    if second.meeting.outcome is not :undecided(_) or not is_apart { continue }

    draft = draft_for(second.meeting, plan)
    for only_in in [draft.only_in, plan.year] {
      rule = Rule { pair, days: draft.days, only_in, ruling: :combine(12) }
      var house = copy second.house
      house.revise_rule(draft.original, rule) catch _ { continue }
      after = plan_year(house, plan.year)
      expect after.observances == plan.observances
      expect after.meetings.any(met => met.shared == second.meeting.shared and met.rule == rule)
      tried += 1
    }
  }

  expect tried >= 50
}

test "whatever days are chosen for a second meeting, no transfer is undone without a warning" {
  set_time_limit(120s)
  var warned = 0, quiet = 0
  for second in second_meetings() {
    (plan, pair) = (second.plan, second.meeting.pair)
    draft = draft_for(second.meeting, plan)
    dates = Dates { calendar: second.house.calendar, year: plan.year }
    choices = [draft.days, :any_day] + own_transfers(plan, pair).map(made => made.rule.days)
    for days in choices {
      for only_in in [draft.only_in, plan.year] {
        rule = Rule { pair, days, only_in, ruling: :usual_books }
        var house = copy second.house
        house.revise_rule(draft.original, rule) catch _ { continue }
        shown = preview(second.house, draft.original, rule, plan.year) else panic("it was saved")
        warnings = shown.warnings.filter(warning => warning.contains("undo"))
        after = plan_year(house, plan.year).observances
        if after == plan.observances {
          expect warnings.is_empty()
          quiet += 1
        }

        for i, was in plan.observances {
          is_undone = was.transfers.any(
            made => made.rule.pair == pair and after[i].transfers.all(kept => kept.to != made.to)
          )
          if not is_undone or after[i].kept() == was.kept() { continue }

          expect warnings.any(
            warning => warning.contains(was.season.name)
              and warning.ends_with("kept on {dates.span(after[i].kept())}.")
          )
          warned += 1
        }
      }
    }
  }

  expect warned >= 50 and quiet >= 50
}

test "a second meeting that's too far from Pascha for a rule is offered by its weekday" {
  // In 2027 the last day of the movable cycle is Saturday 18 December.
  house = House(
    [
      Season { id: 1, name: "Forefeast", anchor: :date(12, 18), length: 5 },
      Season { id: 2, name: "Last Day", anchor: :pascha(230) },
    ],
    rules: [Rule { pair: Pair { fixed: 1, movable: 2 }, ruling: :transfer(:movable, :next(1)) }],
  )
  plan = plan_year(house, 2027)
  expect draft_for(plan.meetings[1], plan)
    == Draft { ..Draft(Pair { fixed: 1, movable: 2 }, none), days: on_weekdays([1]) }
}
