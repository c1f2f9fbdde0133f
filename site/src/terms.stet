// The words in which the claims about a plan are put. They restate README.md, and on purpose call
// none of the planner's own helpers, so that a slip in one of those can't hide in both.
import ./calendar { Year }
import ./days { Day, Span }
import ./placing { Observance, Transfer }
import ./rules { Destination, Pair, Rule }
import ./seasons { Alignment, Season }

// Rules

pub spec fn has_rule(rules: [Rule], pair: Pair, year: Year) -> Bool {
  any rule in rules {
    rule.pair == pair and (rule.only_in is none or rule.only_in == year)
  }
}

// A standing rule gives way to one that's for this year alone.
pub spec fn is_in_force(rule: Rule, rules: [Rule], year: Year) -> Bool {
  if not rules.has(rule) { return false }
  if rule.only_in is some(only) { return only == year }
  every other in rules { other.pair != rule.pair or other.only_in != year }
}

// Seasons and their days

pub spec fn is_pair_of(pair: Pair, fixed: Season, movable: Season) -> Bool {
  fixed.anchor is :date(_, _)
    and movable.anchor is :pascha(_)
    and pair.fixed == fixed.id
    and pair.movable == movable.id
}

pub spec fn share_a_day(one: Span, other: Span) -> Bool {
  one.first <= other.last and other.first <= one.last
}

// A span is never empty, so this also says that the other two do meet.
pub spec fn is_shared_by(shared: Span, one: Span, other: Span) -> Bool {
  shared.first == max(one.first, other.first) and shared.last == min(one.last, other.last)
}

// The day on which a season begins if nothing moves it. A fixed one is also laid out for the years
// on either side, for which `step` is -1 or 1.
pub spec fn proper_day(season: Season, alignment: Alignment, step: Step) -> Int {
  match season.anchor {
    :pascha(offset) => alignment.pascha + offset
    :date(month, day) => alignment.calendar.day_of(alignment.year + step, month, day)
  }
}

type Step = Int where -1 <= it <= 1

// Each season is there, with its proper days, and nothing else is.
pub spec fn lays_out(observances: [Observance], seasons: [Season], alignment: Alignment) -> Bool {
  has_all = every season in seasons {
    every step in -1..=1 {
      any placed in observances {
        placed.season == season and placed.proper.first == proper_day(season, alignment, step)
      }
    }
  }

  has_all and every placed in observances {
    seasons.has(placed.season)
      and placed.proper.last == placed.proper.first + placed.season.length - 1
      and any step in -1..=1 {
        placed.proper.first == proper_day(placed.season, alignment, step)
      }
  }
}

// Transfers

// Where an observance lay once it had been transferred so many times.
pub spec fn days_after(placed: Observance, transfers: Int) -> Span {
  if 1 <= transfers <= placed.transfers.size {
    placed.transfers[transfers - 1].to
  } else {
    placed.proper
  }
}

pub spec fn final_days(placed: Observance) -> Span { days_after(placed, placed.transfers.size) }

pub spec fn do_meet(fixed: Observance, movable: Observance) -> Bool {
  fixed.season.anchor is :date(_, _)
    and movable.season.anchor is :pascha(_)
    and share_a_day(final_days(fixed), final_days(movable))
}

pub spec fn has_lain_on(placed: Observance, days: Span) -> Bool {
  placed.proper == days or any transfer in placed.transfers { transfer.to == days }
}

// The rule says that `mover` gives way when it meets `other`.
pub spec fn gives_way(rule: Rule, mover: Season, other: Season) -> Bool {
  match rule.ruling {
    :transfer(:fixed, _) => is_pair_of(rule.pair, mover, other)
    :transfer(:movable, _) => is_pair_of(rule.pair, other, mover)
    else => false
  }
}

spec fn lands_as_ruled(transfer: Transfer, met: Span, pascha: Day) -> Bool {
  match transfer.rule.ruling {
    :transfer(_, :before(gap)) => transfer.to.last == met.first - gap
    :transfer(_, :after(gap)) => transfer.to.first == met.last + gap
    :transfer(_, :pascha(offset)) => transfer.to.first == pascha + offset
    else => false
  }
}

// While it lay on `from`, the season met the other one that its rule names, and went where it says.
pub spec fn has_cause(
  transfer: Transfer,
  season: Season,
  from: Span,
  observances: [Observance],
  pascha: Day,
) -> Bool {
  any other in observances {
    gives_way(transfer.rule, season, other.season) and any met: Span {
      has_lain_on(other, met)
        and is_shared_by(transfer.shared, from, met)
        and lands_as_ruled(transfer, met, pascha)
    }
  }
}

pub spec fn are_lawfully_moved(
  observances: [Observance],
  rules: [Rule],
  alignment: Alignment,
) -> Bool {
  every placed in observances {
    every i, transfer in placed.transfers {
      is_in_force(transfer.rule, rules, alignment.year)
        and transfer.to.last == transfer.to.first + placed.season.length - 1
        and has_cause(transfer, placed.season, days_after(placed, i), observances, alignment.pascha)
    }
  }
}

// If one that should give way still meets the other, its rule has had its one try.
pub spec fn no_transfer_is_due(observances: [Observance], rules: [Rule], year: Year) -> Bool {
  every mover in observances {
    every other in observances {
      every rule in rules {
        is_called_for = is_in_force(rule, rules, year)
          and gives_way(rule, mover.season, other.season)
          and share_a_day(final_days(mover), final_days(other))
        if is_called_for { mover.transfers.any(transfer => transfer.rule == rule) }
      }
    }
  }
}

pub spec fn had_to_give_way(
  placed: Observance,
  observances: [Observance],
  rules: [Rule],
  year: Year,
) -> Bool {
  any other in observances {
    rules.any(
      rule => is_in_force(rule, rules, year) and gives_way(rule, placed.season, other.season)
    ) and any met: Span { has_lain_on(other, met) and share_a_day(placed.proper, met) }
  }
}

pub proof fn first_transfer_has_cause(
  observances: [Observance],
  rules: [Rule],
  alignment: Alignment,
) {
  require are_lawfully_moved(observances, rules, alignment)
  claim every placed in observances {
    if not placed.transfers.is_empty() {
      had_to_give_way(placed, observances, rules, alignment.year)
    }
  } by {
    prove is_in_force(placed.transfers[0].rule, rules, alignment.year)
    prove has_cause(
      placed.transfers[0],
      placed.season,
      placed.proper,
      observances,
      alignment.pascha,
    )
  }
}
