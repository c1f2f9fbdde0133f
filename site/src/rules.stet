// The house's rules for what happens when a fixed season meets a movable one.
import json { Json }
import ./calendar { Year }
import ./chosen_days { ChosenDays, particularity }
import ./days { Day, Span, Weekday, weekday }
import ./seasons { Alignment, Cycle, Length, Offset, SeasonId }
import ./terms { has_rule, is_in_force }

// A combination of two seasons. It's what a rule is about, and what a booklet is made for.
pub data Pair { fixed: SeasonId, movable: SeasonId }
pub Pair is Json

pub fn Pair.id_in(self, cycle: Cycle) -> SeasonId {
  match cycle {
    :fixed => @fixed
    :movable => @movable
  }
}

pub fn Pair.has(self, id: SeasonId) -> Bool { @fixed == id or @movable == id }

pub fn Pair.replacing(self, formers: [SeasonId], heir: SeasonId) -> Pair {
  Pair {
    fixed: if formers.has(@fixed) { heir } else { @fixed },
    movable: if formers.has(@movable) { heir } else { @movable },
  }
}

// A transferred season ends some days before the one that it met, begins some days after it, or
// begins at a distance from Pascha. Or it begins on a weekday, one to seven days from where it did.
pub type Destination =
  | before(days: Length)
  | after(days: Length)
  | pascha(offset: Offset)
  | previous(weekday: Weekday)
  | next(weekday: Weekday)

pub fn Destination.first_day(self, from: Day, length: Length, met: Span, pascha: Day) -> Day {
  match self {
    :before(gap) => met.first - gap - (length - 1)
    :after(gap) => met.last + gap
    :pascha(offset) => pascha + offset
    :previous(chosen) => from - 7 + (chosen - weekday(from)).floor_mod(7)
    :next(chosen) => from + 7 - (weekday(from) - chosen).floor_mod(7)
  }
}

// The two are sung together from a booklet or from the usual books, or else one of them gives way.
pub type Ruling =
  | combine(copying_days: Length)
  | usual_books
  | transfer(mover: Cycle, destination: Destination)

// A rule stands for every year, unless it names one. So the scribe's decision about a single
// meeting is a house rule too, and nothing but a rule can move a feast.
pub data Rule { pair: Pair, days: ChosenDays = :any_day, only_in: Year? = none, ruling: Ruling }
pub Rule is Json

pub fn Rule.has_scope_of(self, other: Rule) -> Bool {
  @pair == other.pair and @days == other.days and @only_in == other.only_in
}

// A standing rule is kept beside a decision for one year that's made from it. If it's for any day,
// it's also kept when it's given days.
pub fn Rule.outlasts(self, revised: Rule) -> Bool {
  @only_in is none and (revised.only_in is not none or @days == :any_day)
}

// On some day neither would come before the other.
pub fn Rule.ties_with(self, other: Rule) -> Bool {
  @pair == other.pair and @only_in == other.only_in and @days.ties_with(other.days)
}

// No two rules of one kind, for the same combination and years, share a day. So only one can be in
// force on it.
pub fn have_own_scopes(rules: [Rule]) -> Bool {
  every i in 0..rules.size {
    every j in 0..i { not rules[i].ties_with(rules[j]) }
  }
}

// A decision for the year comes before any standing rule, and then the most particular does.
fn Rule.rank(self) -> (Int, Int) {
  (if @only_in is none { 0 } else { 1 }, particularity(@days))
}

// `day` is the first that the two seasons share.
pub fn rule_for(rules: [Rule], pair: Pair, day: Day, alignment: Alignment) -> Rule? {
  claim (result is none) == not has_rule(rules, pair, day, alignment)
  claim if result is some(chosen) {
    chosen.pair == pair and is_in_force(chosen, rules, day, alignment)
  }

  rules
    .filter(
      rule => rule.pair == pair
        and (rule.only_in is none or rule.only_in == alignment.year)
        and rule.days.covers(day, alignment.pascha)
    )
    .max_by(rule => rule.rank())
}
