// Lemmas for the claims on plan_year.
part of plan

proof fn first_transfer_has_cause(observances: [Observance], rules: [Rule], alignment: Alignment) {
  require terms.are_lawfully_moved(observances, rules, alignment)
  claim every placed in observances {
    if not placed.transfers.is_empty() {
      terms.had_to_give_way(placed, observances, rules, alignment)
    }
  } by {
    prove terms.is_in_force(
      placed.transfers[0].rule,
      rules,
      placed.transfers[0].shared.first,
      alignment,
    )
  }
}

proof fn uncovered_is_undecided(
  found: [Meeting],
  observances: [Observance],
  rules: [Rule],
  alignment: Alignment,
) {
  require terms.lists_each_meeting(found, observances)
  require every meeting in found { terms.follows_its_rule(meeting, rules, alignment) }
  claim terms.asks_where_no_rule_is(found, observances, rules, alignment)
}

proof fn ruled_is_combined(
  found: [Meeting],
  observances: [Observance],
  rules: [Rule],
  alignment: Alignment,
) {
  require have_own_scopes(rules) and terms.lists_each_meeting(found, observances)
  require every meeting in found { terms.follows_its_rule(meeting, rules, alignment) }
  claim every rule in rules {
    every day: Day {
      if terms.is_to_be_combined(rule, day, observances, rules, alignment) {
        found.any(
          meeting => meeting.rule == rule
            and meeting.shared.first == day
            and meeting.outcome is :combined(_)
        )
      }
    }
  }
}

proof fn ruled_is_provided(
  found: [Meeting],
  observances: [Observance],
  jobs: [Job],
  rules: [Rule],
  made: [Booklet],
  alignment: Alignment,
) {
  require have_own_scopes(rules) and terms.lists_each_meeting(found, observances)
  require every meeting in found { terms.follows_its_rule(meeting, rules, alignment) }
  require every meeting in found { terms.names_what_serves(meeting, made, alignment.pascha) }
  require every meeting in found {
    if meeting.outcome is :combined(_) {
      meeting.served_by is not none or jobs.any(job => terms.lacks(meeting, job.need.booklet))
    }
  }

  claim every rule in rules {
    every day: Day {
      if terms.is_to_be_combined(rule, day, observances, rules, alignment) {
        made.any(booklet => terms.serves(booklet, rule, day, alignment.pascha))
          or jobs.any(job => terms.serves(job.need.booklet, rule, day, alignment.pascha))
      }
    }
  }

  // Each such day has a combined meeting, which is either served or has a job.
  ruled_is_combined(found, observances, rules, alignment)
}
