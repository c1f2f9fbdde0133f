// The house's rules for what happens when a fixed season meets a movable one.
import json { Json }
import ./calendar { Year }
import ./days { Day, Span, Weekday, weekday }
import ./seasons { Cycle, Length, Offset, SeasonId }
import ./terms { has_rule, is_in_force }

// A combination of two seasons. It's what a rule is about, and what a booklet is made for.
pub data Pair { fixed: SeasonId, movable: SeasonId }
pub Pair is Json

pub fn Pair.id_in(self, cycle: Cycle) -> SeasonId {
  match cycle {
    :fixed => @fixed
    :movable => @movable
  }
}

pub fn Pair.has(self, id: SeasonId) -> Bool { @fixed == id or @movable == id }

pub fn Pair.replacing(self, former: SeasonId, heir: SeasonId) -> Pair {
  Pair {
    fixed: if @fixed == former { heir } else { @fixed },
    movable: if @movable == former { heir } else { @movable },
  }
}

// A transferred season ends some days before the one that it met, begins some days after it, or
// begins at a distance from Pascha. Or it begins on a weekday, one to seven days from where it did.
pub type Destination =
  | before(days: Length)
  | after(days: Length)
  | pascha(offset: Offset)
  | previous(weekday: Weekday)
  | next(weekday: Weekday)

pub fn Destination.first_day(self, from: Day, length: Length, met: Span, pascha: Day) -> Day {
  match self {
    :before(gap) => met.first - gap - (length - 1)
    :after(gap) => met.last + gap
    :pascha(offset) => pascha + offset
    :previous(chosen) => from - 7 + (chosen - weekday(from)).floor_mod(7)
    :next(chosen) => from + 7 - (weekday(from) - chosen).floor_mod(7)
  }
}

// The two are sung together from a booklet or from the usual books, or else one of them gives way.
pub type Ruling =
  | combine(copying_days: Length)
  | usual_books
  | transfer(mover: Cycle, destination: Destination)

// A rule stands for every year, unless it names one. So the scribe's decision about a single
// meeting is a house rule too, and nothing but a rule can move a feast.
pub data Rule { pair: Pair, only_in: Year? = none, ruling: Ruling }
pub Rule is Json

pub fn Rule.has_scope_of(self, other: Rule) -> Bool {
  @pair == other.pair and @only_in == other.only_in
}

// No two rules are for the same combination and years, so only one can be in force.
pub fn have_own_scopes(rules: [Rule]) -> Bool {
  every i in 0..rules.size {
    every j in 0..i {
      rules[i].pair != rules[j].pair or rules[i].only_in != rules[j].only_in
    }
  }
}

pub fn rule_for(rules: [Rule], pair: Pair, year: Year) -> Rule? {
  claim (result is none) == not has_rule(rules, pair, year)
  claim if result is some(chosen) { chosen.pair == pair and is_in_force(chosen, rules, year) }

  if rules.first_where(rule => rule.pair == pair and rule.only_in == year) is some(own) {
    return own
  }

  rules.first_where(rule => rule.pair == pair and rule.only_in is none)
}

test "a rule for one year is an exception to the standing rule" {
  pair = Pair { fixed: 1, movable: 2 }
  standing = Rule { pair, ruling: :combine(5) }
  exception = Rule { pair, only_in: 2030, ruling: :usual_books }
  expect rule_for([standing, exception], pair, 2030) == exception
  expect rule_for([standing, exception], pair, 2031) == standing
  expect rule_for([exception], pair, 2031) is none
}
