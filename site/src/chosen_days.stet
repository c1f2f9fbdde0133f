// The days that a rule or a booklet is for.
import json { Json }
import ./days { Day, weekday }
import ./seasons { Offset }

// Whether each weekday is chosen, from Sunday on.
pub type Weekdays = [Bool; 7] where it.has(true) and it.has(false)

// Days counted from Pascha, with both ends included.
pub data Run { first: Offset, last: Offset } where first <= last

// Each choice can be written in just one way, so `==` tells whether two are the same.
pub type ChosenDays = any_day | weekdays(Weekdays) | from_pascha(Run)
pub ChosenDays is Json

pub table particularity(chosen: ChosenDays) -> Int {
  :any_day        => 0
  :weekdays(_)    => 1
  :from_pascha(_) => 2
}

pub fn ChosenDays.covers(self, day: Day, pascha: Day) -> Bool {
  match self {
    :any_day => true
    :weekdays(is_chosen) => is_chosen[weekday(day)]
    :from_pascha(run) => run.first <= day - pascha <= run.last
  }
}

// The two are of one kind and share a day, so neither would come before the other on it.
pub fn ChosenDays.ties_with(self, other: ChosenDays) -> Bool {
  match (self, other) {
    (:any_day, :any_day) => true
    (:weekdays(ours), :weekdays(theirs)) => any i in 0..7 { ours[i] and theirs[i] }
    (:from_pascha(ours), :from_pascha(theirs)) =>
      ours.first <= theirs.last and theirs.first <= ours.last
    else => false
  }
}
