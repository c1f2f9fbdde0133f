// The days that a rule or a booklet is for.
import json { Json }
import ./days { Day, weekday }
import ./seasons { Offset }
import ./terms { falls_on, is_as_particular }

// Whether each weekday is chosen, from Sunday on.
pub type Weekdays = [Bool; 7] where it.has(true) and it.has(false)

// Days counted from Pascha, with both ends included.
pub data Run { first: Offset, last: Offset } where first <= last

// Each choice can be written in just one way, so `==` tells whether two are the same.
pub type ChosenDays = any_day | weekdays(Weekdays) | from_pascha(Run)
pub ChosenDays is Json

pub table particularity(chosen: ChosenDays) -> Int {
  :any_day        => 0
  :weekdays(_)    => 1
  :from_pascha(_) => 2
}

pub fn ChosenDays.covers(self, day: Day, pascha: Day) -> Bool {
  match self {
    :any_day => true
    :weekdays(is_chosen) => is_chosen[weekday(day)]
    :from_pascha(run) => run.first <= day - pascha <= run.last
  }
}

// The two are of one kind and share a day, so neither would come before the other on it.
pub fn ChosenDays.ties_with(self, other: ChosenDays) -> Bool {
  match (self, other) {
    (:any_day, :any_day) => true
    (:weekdays(ours), :weekdays(theirs)) => any i in 0..7 { ours[i] and theirs[i] }
    (:from_pascha(ours), :from_pascha(theirs)) =>
      ours.first <= theirs.last and theirs.first <= ours.last
    else => false
  }
}

// The claims about which rules are refused use `ties_with`, so this says what it means.
pub proof fn ties_are_shared_days(one: ChosenDays, other: ChosenDays) {
  spec is_one_kind = is_as_particular(one, other) and is_as_particular(other, one)

  // Day 3 was a Sunday, so it can stand for Pascha.
  spec is_shared = any day: Day { falls_on(day, one, 3) and falls_on(day, other, 3) }
  claim one.ties_with(other) == (is_one_kind and is_shared)

  match (one, other) {
    (:weekdays(ours), :weekdays(theirs)) => {
      prove every i in 0..7 {
        if ours[i] and theirs[i] {
          falls_on(3 + i, one, 3) and falls_on(3 + i, other, 3) and is_shared
        }
      }
    }
    (:from_pascha(ours), :from_pascha(theirs)) => {
      spec day = 3 + max(ours.first, theirs.first)
      prove if one.ties_with(other) { falls_on(day, one, 3) and falls_on(day, other, 3) }
    }
    else => {}
  }
}
