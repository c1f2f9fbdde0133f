// Lays the two cycles over each other, and carries out the transfers that the rules call for.
import ./days { Span }
import ./rules { Pair, Rule, have_own_scopes, rule_for }
import ./seasons { Alignment, Season }
import ./terms {
  are_lawfully_moved, final_days, gives_way, goes_first, has_cause, is_in_force, is_pair_of,
  is_shared_by, do_meet, lays_out, lies_within, no_transfer_is_due, stay_in_year,
  would_cross_new_year,
}

part proofs/placing

// `shared` has the days on which the two seasons met, before the transfer parted them.
pub data Transfer { rule: Rule, shared: Span, to: Span }

// One keeping of a season. The days on which it's kept aren't stored, so the only way to move it
// is to record a transfer, with the rule that made it.
pub data Observance { season: Season, proper: Span, transfers: List<Transfer> = [] }

pub fn Observance.kept(self) -> Span {
  claim result == final_days(self)

  @transfers.last()?.to else @proper
}

// Two observances, by their places in a list, and the days that they share.
pub data Overlap { fixed: Size, movable: Size, pair: Pair, shared: Span }

fn overlap_at(observances: [Observance], fixed: Size, movable: Size) -> Overlap? {
  require fixed < observances.size and movable < observances.size
  claim (result is not none) == do_meet(observances[fixed], observances[movable])
  claim if result is some(found) {
    found.fixed == fixed and found.movable == movable and is_real(found, observances)
  }

  one = observances[fixed]
  other = observances[movable]
  if one.season.cycle() != :fixed or other.season.cycle() != :movable { return none }

  shared = try one.kept().shared_with(other.kept())
  Overlap { fixed, movable, pair: Pair { fixed: one.season.id, movable: other.season.id }, shared }
}

spec fn is_real(overlap: Overlap, observances: [Observance]) -> Bool {
  observances.get(overlap.fixed) is some(one)
    and observances.get(overlap.movable) is some(other)
    and is_pair_of(overlap.pair, one.season, other.season)
    and is_shared_by(overlap.shared, final_days(one), final_days(other))
}

spec fn has_overlap(found: [Overlap], observances: [Observance], fixed: Int, movable: Int) -> Bool {
  one = observances.get(fixed) else return true
  other = observances.get(movable) else return true
  not do_meet(one, other)
    or found.any(listed => listed.fixed == fixed and listed.movable == movable)
}

spec fn has_each_overlap(found: [Overlap], observances: [Observance]) -> Bool {
  every one in 0..observances.size {
    every other in 0..observances.size { has_overlap(found, observances, one, other) }
  }
}

pub fn overlaps(observances: [Observance]) -> List<Overlap> {
  claim every listed in result { is_real(listed, observances) }
  claim has_each_overlap(result, observances)

  var found = List<Overlap>()
  for movable in 0..observances.size {
    invariant every one in 0..observances.size {
      every other in 0..movable { has_overlap(found, observances, one, other) }
    }

    if observances[movable].season.cycle() != :movable { continue }

    spec earlier = found
    for fixed in 0..observances.size {
      invariant every listed in found { is_real(listed, observances) }
      invariant every listed in earlier { found.has(listed) }
      invariant every one in 0..fixed { has_overlap(found, observances, one, movable) }

      if overlap_at(observances, fixed, movable) is some(overlap) { found.push(overlap) }
    }
  }

  found.sorted_by(overlap => overlap.shared.first)
}

// Meetings are settled in the order of their dates, and a transfer may bring about another.
pub fn place(seasons: [Season], rules: [Rule], alignment: Alignment) -> List<Observance> {
  proved require have_own_scopes(rules)
  claim lays_out(result, seasons, alignment)
  claim are_lawfully_moved(result, rules, alignment)
  claim no_transfer_is_due(result, rules, alignment)
  claim stay_in_year(result, alignment.calendar.year_span(alignment.year))
  claim terminates

  var observances = unmoved(seasons, alignment)
  while next_transfer(observances, rules, alignment) is some((index, transfer)) {
    decreases observances.sum(placed => unused_rules(placed.transfers, rules))

    observances[index].transfers.push(transfer)
  }

  observances
}

fn unmoved(seasons: [Season], alignment: Alignment) -> List<Observance> {
  claim lays_out(result, seasons, alignment)
  claim every placed in result { placed.transfers.is_empty() }

  seasons.flat_map(season => season.proper_spans(alignment)
    .map(proper => Observance { season, proper }))
}

// Returns the earliest transfer that's still to be made, and which observance it moves.
fn next_transfer(
  observances: [Observance],
  rules: [Rule],
  alignment: Alignment,
) -> (Size, Transfer)? {
  proved require have_own_scopes(rules)
  claim if result is none { no_transfer_is_due(observances, rules, alignment) }
  claim if result is some((index, transfer)) {
    index < observances.size
      and transfer.to.last == transfer.to.first + observances[index].season.length - 1
      and observances[index].transfers.all(earlier => earlier.rule != transfer.rule)
      and is_in_force(transfer.rule, rules, alignment.year)
      and lies_within(final_days(observances[index]), alignment.calendar.year_span(alignment.year))
      and lies_within(transfer.to, alignment.calendar.year_span(alignment.year))
      and has_cause(
        transfer,
        observances[index].season,
        final_days(observances[index]),
        observances,
        alignment.pascha,
      )
  }

  claim if result is some((index, transfer)) {
    any met in observances {
      days = observances[index].season.length + met.season.length
      gives_way(transfer.rule, observances[index].season, met.season)
        and goes_first(transfer, days, observances, rules, alignment)
    }
  }

  year_span = alignment.calendar.year_span(alignment.year)
  found = overlaps(observances)
  for at, overlap in found {
    invariant every passed in found[..at] { is_spent(passed, observances, rules, alignment) }

    rule = rule_for(rules, overlap.pair, alignment.year) else continue
    :transfer(cycle, destination) = rule.ruling else continue
    (moving, staying) = match cycle {
      :fixed => (overlap.fixed, overlap.movable)
      :movable => (overlap.movable, overlap.fixed)
    }

    // A rule moves an observance only once. Otherwise two rules could pass it to and fro for ever.
    mover = observances[moving]
    if mover.transfers.any(earlier => earlier.rule == rule) { continue }

    first =
      destination.first_day(mover.season.length, observances[staying].kept(), alignment.pascha)
    to = mover.season.starting_on(first)

    // Another year's plan wouldn't know of the transfer, and so would miss the meetings there.
    if year_span.covers(mover.kept()) and year_span.covers(to) {
      return (moving, Transfer { rule, shared: overlap.shared, to })
    }
  }

  none
}
