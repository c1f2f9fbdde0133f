// Lays the two cycles over each other, and carries out the transfers that the rules call for.
import ./calendar { Year }
import ./days { Span }
import ./rules { Pair, Rule, rule_for }
import ./seasons { Alignment, Season }
import ./terms { are_lawfully_moved, final_days, has_cause, is_in_force, lays_out }

// `shared` has the days on which the two seasons met, before the transfer parted them.
pub data Transfer { rule: Rule, shared: Span, to: Span }

// One keeping of a season. The days on which it's kept aren't stored, so the only way to move it
// is to record a transfer, with the rule that made it.
pub data Observance { season: Season, proper: Span, transfers: List<Transfer> = [] }

pub fn Observance.kept(self) -> Span { @transfers.last()?.to else @proper }

// Two observances, by their places in a list, and the days that they share.
pub data Overlap { fixed: Size, movable: Size, pair: Pair, shared: Span }

pub fn overlap_at(observances: [Observance], fixed: Size, movable: Size) -> Overlap? {
  one = observances[fixed]
  other = observances[movable]
  if one.season.cycle() != :fixed or other.season.cycle() != :movable { return none }

  shared = try one.kept().shared_with(other.kept())
  Overlap { fixed, movable, pair: Pair { fixed: one.season.id, movable: other.season.id }, shared }
}

pub fn overlaps(observances: [Observance]) -> List<Overlap> {
  claim every listed in result {
    listed.fixed < observances.size
      and listed.movable < observances.size
      and overlap_at(observances, listed.fixed, listed.movable) == listed
  }

  claim every one in 0..observances.size {
    every other in 0..observances.size {
      if overlap_at(observances, one, other) is some(real) { result.has(real) }
    }
  }

  var found = List<Overlap>()
  for movable in 0..observances.size {
    if observances[movable].season.cycle() != :movable { continue }

    for fixed in 0..observances.size {
      if overlap_at(observances, fixed, movable) is some(overlap) { found.push(overlap) }
    }
  }

  found.sorted_by(overlap => overlap.shared.first)
}

// The transfer was made by a rule of the house that holds in this year and names this season, and
// it moved the whole season.
spec fn is_lawful(transfer: Transfer, season: Season, rules: [Rule], year: Year) -> Bool {
  rules.has(transfer.rule)
    and (transfer.rule.only_in is none or transfer.rule.only_in == year)
    and transfer.rule.transfers(season.id)
    and transfer.to.length() == season.length
}

// Meetings are settled in the order of their dates, and a transfer may bring about another.
pub fn place(seasons: [Season], rules: [Rule], alignment: Alignment) -> List<Observance> {
  // A movable observance keeps its exact distance from Pascha, unless a rule transfers it.
  claim every placed in result {
    if placed.season.anchor is :pascha(offset) and placed.transfers.is_empty() {
      placed.kept().first - alignment.pascha == offset
    }
  }

  claim every placed in result {
    every transfer in placed.transfers { is_lawful(transfer, placed.season, rules, alignment.year) }
  }

  // However the rules are written, no feast is dropped from the year or cut short.
  claim every season in seasons {
    any placed in result { placed.season == season }
  }

  claim every placed in result { placed.kept().length() == placed.season.length }

  claim lays_out(result, seasons, alignment)
  claim are_lawfully_moved(result, rules, alignment)

  var observances = unmoved(seasons, alignment)
  while next_transfer(observances, rules, alignment) is some((index, transfer)) {
    observances[index].transfers.push(transfer)
  }

  observances
}

fn unmoved(seasons: [Season], alignment: Alignment) -> List<Observance> {
  claim lays_out(result, seasons, alignment)
  claim every placed in result { placed.transfers.is_empty() }

  seasons.flat_map(season => season.proper_spans(alignment)
    .map(proper => Observance { season, proper }))
}

// Returns the earliest transfer that's still to be made, and which observance it moves.
fn next_transfer(
  observances: [Observance],
  rules: [Rule],
  alignment: Alignment,
) -> (Size, Transfer)? {
  claim if result is some((index, transfer)) {
    index < observances.size
      and is_lawful(transfer, observances[index].season, rules, alignment.year)
      and is_in_force(transfer.rule, rules, alignment.year)
      and has_cause(
        transfer,
        observances[index].season,
        final_days(observances[index]),
        observances,
        alignment.pascha,
      )
  }

  for overlap in overlaps(observances) {
    rule = rule_for(rules, overlap.pair, alignment.year) else continue
    :transfer(cycle, destination) = rule.ruling else continue
    (moving, staying) = match cycle {
      :fixed => (overlap.fixed, overlap.movable)
      :movable => (overlap.movable, overlap.fixed)
    }

    // A rule moves an observance only once. Otherwise two rules could pass it to and fro for ever.
    mover = observances[moving]
    if mover.transfers.any(earlier => earlier.rule == rule) { continue }

    first =
      destination.first_day(mover.season.length, observances[staying].kept(), alignment.pascha)
    return (moving, Transfer { rule, shared: overlap.shared, to: mover.season.starting_on(first) })
  }

  none
}
