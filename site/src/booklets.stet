// What tells one booklet from another, whether it's wanted, begun or made.
import json { Json }
import ./chosen_days { ChosenDays }
import ./rules { Pair, Rule }
import ./seasons { SeasonId }

// It doesn't hold a Pair, since older records have each booklet as just these two ids.
pub data Booklet { fixed: SeasonId, movable: SeasonId, days: ChosenDays = :any_day }
pub Booklet is Json

pub fn Booklet.new(pair: Pair, days: ChosenDays = :any_day) -> Booklet {
  Booklet { fixed: pair.fixed, movable: pair.movable, days }
}

pub fn Booklet.pair(self) -> Pair { Pair { fixed: @fixed, movable: @movable } }

// A rule's pair and days, which are those of the booklet that it asks for if it combines.
pub fn booklet_of(rule: Rule) -> Booklet { Booklet(rule.pair, days: rule.days) }
