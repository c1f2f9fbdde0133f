// Writing and removing rules.
part of house

pub data SharesDay { other: Rule }

// The rule takes the place of any other for the same combination, days and years, and of the one
// that it began as, unless that outlasts it. It's refused if it would tie with any that's left.
pub fn House.revise_rule(edit self, original: Rule?, rule: Rule) {
  spec is_in_the_way = any other in old @rules {
    not is_replaced(other, original, rule)
      and other.pair == rule.pair
      and other.only_in == rule.only_in
      and rule.days.ties_with(other.days)
  }

  claim succeeds == (is_among(rule.pair, @seasons) and not is_in_the_way)
  claim if succeeds { @rules.has(rule) } else { identical(self, old self) }
  claim every other in @rules { other == rule or (old @rules).has(other) }

  // A rule that's changed doesn't stay behind and overrule what it became.
  claim if succeeds {
    every other in @rules { other == rule or not is_replaced(other, original, rule) }
  }

  // One decision never undoes another that the scribe wasn't changing.
  claim every other in old @rules { @rules.has(other) or is_replaced(other, original, rule) }

  if not is_among(rule.pair, @seasons) { fail NoSuchSeason {} }

  changed = if original is some(former) and not former.outlasts(rule) { former } else { rule }
  others = @rules.filter(other => not other.has_scope_of(rule) and not other.has_scope_of(changed))
  if others.first_where(other => rule.ties_with(other)) is some(other) { fail SharesDay { other } }

  prove have_own_scopes(others)
  @rules = others + [rule]
}

spec fn is_replaced(other: Rule, original: Rule?, rule: Rule) -> Bool {
  if is_same_scope(other, rule) { return true }
  was = original else return false
  is_same_scope(other, was)
    and (was.only_in is not none or (was.days != :any_day and rule.only_in is none))
}

spec fn is_same_scope(one: Rule, other: Rule) -> Bool {
  one.pair == other.pair and one.days == other.days and one.only_in == other.only_in
}

pub fn House.remove_rule(edit self, rule: Rule) {
  claim every other: Rule {
    @rules.has(other) == ((old @rules).has(other) and not is_same_scope(other, rule))
  }

  @rules.retain(other => not other.has_scope_of(rule))
}
