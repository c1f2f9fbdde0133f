// What the proofs use to show that the transfers end, and that none is then left to be made.
part of placing

// If the overlap's rule is a transfer, it has already moved the one that gives way, or can't.
spec fn is_spent(
  overlap: Overlap,
  observances: [Observance],
  rules: [Rule],
  alignment: Alignment,
) -> Bool {
  every rule in rules {
    if rule.pair == overlap.pair
        and is_in_force(rule, rules, alignment.year)
        and rule.ruling is :transfer(cycle, _) {
      observances.get(if cycle == :fixed { overlap.fixed } else { overlap.movable }) is some(mover)
        and observances.get(if cycle == :fixed { overlap.movable } else { overlap.fixed })
          is some(other)
        and (mover.transfers.any(transfer => transfer.rule == rule)
          or would_cross_new_year(rule, mover, other, alignment))
    }
  }
}

spec fn unused_rules(transfers: [Transfer], rules: [Rule]) -> Int {
  rules.count(rule => transfers.all(transfer => transfer.rule != rule))
}
