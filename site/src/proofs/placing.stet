// Lemmas to show that the transfers end, and that none is then left to be made.
part of placing

spec fn is_spent(overlap: Overlap, observances: [Observance], rules: [Rule], year: Year) -> Bool {
  every rule in rules {
    if rule.pair == overlap.pair
        and is_in_force(rule, rules, year)
        and rule.ruling is :transfer(cycle, _) {
      observances.get(if cycle == :fixed { overlap.fixed } else { overlap.movable }) is some(mover)
        and mover.transfers.any(transfer => transfer.rule == rule)
    }
  }
}

proof fn all_are_spent(found: [Overlap], observances: [Observance], rules: [Rule], year: Year) {
  require has_each_overlap(found, observances)
  require every overlap in found {
    is_real(overlap, observances) and is_spent(overlap, observances, rules, year)
  }

  claim no_transfer_is_due(observances, rules, year)
}

spec fn unused_rules(transfers: [Transfer], rules: [Rule]) -> Int {
  rules.count(rule => transfers.all(transfer => transfer.rule != rule))
}

proof fn transfer_uses_a_rule(transfers: [Transfer], next: Transfer, rules: [Rule]) {
  require transfers.all(earlier => earlier.rule != next.rule)
  claim unused_rules(transfers + [next], rules) + Int(rules.has(next.rule))
    <= unused_rules(transfers, rules)

  if not rules.is_empty() { transfer_uses_a_rule(transfers, next, rules[1..]) }
}
