// Lays the two cycles over each other, and carries out the transfers that the rules call for.
import ./days { Span }
import ./rules { Pair, Rule, have_own_scopes, rule_for }
import ./seasons { Alignment, Season }
import ./terms {
  are_lawfully_moved, do_meet, final_days, gives_way, goes_first, has_cause, is_due, is_in_force,
  is_pair_of, is_shared_by, lays_out, lies_within, no_transfer_is_due, stay_in_year,
}

part proofs/placing

// `shared` has the days on which the two seasons met, before the transfer parted them.
pub data Transfer { rule: Rule, shared: Span, to: Span }

// One keeping of a season. The days on which it's kept aren't stored, so the only way to move it
// is to record a transfer, with the rule that made it.
pub data Observance { season: Season, proper: Span, transfers: List<Transfer> = [] }

pub fn Observance.kept(self) -> Span {
  claim result == final_days(self)

  @transfers.last()?.to else @proper
}

// Two observances, by their places in a list, and the days that they share.
pub data Overlap { fixed: Size, movable: Size, pair: Pair, shared: Span }

fn overlap_at(observances: [Observance], fixed: Size, movable: Size) -> Overlap? {
  require fixed < observances.size and movable < observances.size
  claim (result is not none) == do_meet(observances[fixed], observances[movable])
  claim if result is some(found) {
    found.fixed == fixed and found.movable == movable and is_real(found, observances)
  }

  one = observances[fixed]
  other = observances[movable]
  if one.season.cycle() != :fixed or other.season.cycle() != :movable { return none }

  shared = try one.kept().shared_with(other.kept())
  Overlap { fixed, movable, pair: Pair { fixed: one.season.id, movable: other.season.id }, shared }
}

pub spec fn is_real(overlap: Overlap, observances: [Observance]) -> Bool {
  observances.get(overlap.fixed) is some(one)
    and observances.get(overlap.movable) is some(other)
    and is_pair_of(overlap.pair, one.season, other.season)
    and is_shared_by(overlap.shared, final_days(one), final_days(other))
}

spec fn has_overlap(found: [Overlap], observances: [Observance], fixed: Int, movable: Int) -> Bool {
  one = observances.get(fixed) else return true
  other = observances.get(movable) else return true
  not do_meet(one, other)
    or found.any(listed => listed.fixed == fixed and listed.movable == movable)
}

spec fn has_each_overlap(found: [Overlap], observances: [Observance]) -> Bool {
  every one in 0..observances.size {
    every other in 0..observances.size { has_overlap(found, observances, one, other) }
  }
}

pub fn overlaps(observances: [Observance]) -> List<Overlap> {
  claim every listed in result { is_real(listed, observances) }
  claim has_each_overlap(result, observances)
  claim every later in 0..result.size {
    every earlier in 0..later { result[earlier].shared.first <= result[later].shared.first }
  }

  var found = List<Overlap>()
  for movable in 0..observances.size {
    invariant every one in 0..observances.size {
      every other in 0..movable { has_overlap(found, observances, one, other) }
    }

    if observances[movable].season.cycle() != :movable { continue }

    spec earlier = found
    for fixed in 0..observances.size {
      invariant every listed in found { is_real(listed, observances) }
      invariant every listed in earlier { found.has(listed) }
      invariant every one in 0..fixed { has_overlap(found, observances, one, movable) }

      if overlap_at(observances, fixed, movable) is some(overlap) { found.push(overlap) }
    }
  }

  found.sorted_by(overlap => overlap.shared.first)
}

// Meetings are settled in the order of their dates, and a transfer may bring about another.
pub fn place(seasons: [Season], rules: [Rule], alignment: Alignment) -> List<Observance> {
  proved require have_own_scopes(rules)
  claim lays_out(result, seasons, alignment)
  claim are_lawfully_moved(result, rules, alignment)
  claim no_transfer_is_due(result, rules, alignment)
  claim stay_in_year(result, alignment.calendar.year_span(alignment.year))
  claim terminates

  var observances = unmoved(seasons, alignment)
  while next_transfer(observances, rules, alignment) is some(due) {
    decreases observances.sum(placed => unused_rules(placed.transfers, rules))

    spec made = observances[due.mover].transfers
    prove unused_rules(made + [due.transfer], rules) < unused_rules(made, rules)
    observances[due.mover].transfers.push(due.transfer)
  }

  observances
}

fn unmoved(seasons: [Season], alignment: Alignment) -> List<Observance> {
  claim lays_out(result, seasons, alignment)
  claim every placed in result { placed.transfers.is_empty() }

  seasons.flat_map(season => season.proper_spans(alignment)
    .map(proper => Observance { season, proper }))
}

// A transfer that's still to be made. `mover` is the observance's place in the list, and `days` is
// the lengths of the two seasons that meet, added together.
data Due { mover: Size, transfer: Transfer, days: Int }

// Of those that begin on one day, a decision for this year is first, and then the shorter seasons.
fn Due.rank(self) -> (Int, Int, Int) {
  (@transfer.shared.first, if @transfer.rule.only_in is none { 1 } else { 0 }, @days)
}

fn next_transfer(observances: [Observance], rules: [Rule], alignment: Alignment) -> Due? {
  proved require have_own_scopes(rules)
  claim if result is none { no_transfer_is_due(observances, rules, alignment) }
  claim if result is some(due) { is_lawful(due, observances, rules, alignment) }
  claim if result is some(due) {
    goes_first(due.transfer, due.days, observances, rules, alignment)
  }

  var next: Due? = none
  found = overlaps(observances)
  for at, overlap in found {
    // `next` ranks first of those passed, and no overlap of a later day can outrank it.
    invariant every passed in found[..at] { yields_to(passed, next, observances, rules, alignment) }

    if next is some(best) and best.transfer.shared.first < overlap.shared.first { break }

    due = due_at(overlap, observances, rules, alignment) else continue
    if next is some(best) and best.rank() <= due.rank() { continue }
    next = due
  }

  prove every passed in found { yields_to(passed, next, observances, rules, alignment) }
  next
}

fn due_at(
  overlap: Overlap,
  observances: [Observance],
  rules: [Rule],
  alignment: Alignment,
) -> Due? {
  proved require have_own_scopes(rules) and is_real(overlap, observances)
  spec one = observances[overlap.fixed]
  spec other = observances[overlap.movable]
  claim if result is some(due) { is_lawful(due, observances, rules, alignment) }
  claim every asked in rules {
    if is_due(asked, one, other, rules, alignment) or is_due(asked, other, one, rules, alignment) {
      result is some(due)
        and due.transfer.rule == asked
        and due.transfer.shared == overlap.shared
        and due.days == one.season.length + other.season.length
    }
  }

  rule = try rule_for(rules, overlap.pair, overlap.shared.first, alignment)
  :transfer(cycle, destination) = rule.ruling else return none
  (moving, staying) = match cycle {
    :fixed => (overlap.fixed, overlap.movable)
    :movable => (overlap.movable, overlap.fixed)
  }

  // A rule moves an observance only once. Otherwise two rules could pass it to and fro for ever.
  mover = observances[moving]
  if mover.transfers.any(earlier => earlier.rule == rule) { return none }

  met = observances[staying]
  first =
    destination.first_day(mover.kept().first, mover.season.length, met.kept(), alignment.pascha)
  to = mover.season.starting_on(first)

  // Another year's plan wouldn't know of the transfer, and so would miss the meetings there.
  year_span = alignment.calendar.year_span(alignment.year)
  if not (year_span.covers(mover.kept()) and year_span.covers(to)) { return none }

  Due {
    mover: moving,
    transfer: Transfer { rule, shared: overlap.shared, to },
    days: mover.season.length + met.season.length,
  }
}
