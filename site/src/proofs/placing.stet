// What the proofs use to show that the transfers end, and that none is then left to be made.
part of placing

// The transfer is one that may be made now, and `days` is that of its rule's two seasons.
spec fn is_lawful(
  due: Due,
  observances: [Observance],
  rules: [Rule],
  alignment: Alignment,
) -> Bool {
  mover = observances.get(due.mover) else return false
  transfer = due.transfer
  year = alignment.calendar.year_span(alignment.year)
  transfer.to.last == transfer.to.first + mover.season.length - 1
    and mover.transfers.all(earlier => earlier.rule != transfer.rule)
    and is_in_force(transfer.rule, rules, transfer.shared.first, alignment)
    and lies_within(final_days(mover), year)
    and lies_within(transfer.to, year)
    and has_cause(transfer, mover.season, final_days(mover), observances, alignment.pascha)
    and any met in observances {
      gives_way(transfer.rule, mover.season, met.season)
        and due.days == mover.season.length + met.season.length
    }
}

// If the overlap calls for a transfer, `next` is that one or comes before it.
spec fn yields_to(
  overlap: Overlap,
  next: Due?,
  observances: [Observance],
  rules: [Rule],
  alignment: Alignment,
) -> Bool {
  one = observances.get(overlap.fixed) else return false
  other = observances.get(overlap.movable) else return false
  every rule in rules {
    if is_due(rule, one, other, rules, alignment) or is_due(rule, other, one, rules, alignment) {
      next is some(best)
        and best.rank()
          <= (
            overlap.shared.first,
            if rule.only_in is none { 1 } else { 0 },
            one.season.length + other.season.length,
          )
    }
  }
}

spec fn unused_rules(transfers: [Transfer], rules: [Rule]) -> Int {
  rules.count(rule => transfers.all(transfer => transfer.rule != rule))
}
