// What the proofs use to show that the transfers end, and that none is then left to be made.
part of placing

// If the overlap's rule is a transfer, it has already moved the one that gives way.
spec fn is_spent(overlap: Overlap, observances: [Observance], rules: [Rule], year: Year) -> Bool {
  every rule in rules {
    if rule.pair == overlap.pair
        and is_in_force(rule, rules, year)
        and rule.ruling is :transfer(cycle, _) {
      observances.get(if cycle == :fixed { overlap.fixed } else { overlap.movable }) is some(mover)
        and mover.transfers.any(transfer => transfer.rule == rule)
    }
  }
}

spec fn unused_rules(transfers: [Transfer], rules: [Rule]) -> Int {
  rules.count(rule => transfers.all(transfer => transfer.rule != rule))
}
