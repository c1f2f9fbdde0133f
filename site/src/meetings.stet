// The meetings of a year, and what comes of each.
import ./booklets { Booklet }
import ./chosen_days { particularity }
import ./days { Day, Span }
import ./placing { Observance, Overlap, Transfer, is_real, overlaps }
import ./rules { Pair, Rule, have_own_scopes, rule_for }
import ./seasons { Alignment, Length, SeasonId }
import ./terms

// Why a meeting is left for the scribe. In the last two cases, its rule is a transfer.
pub type Reason = no_rule | still_meet | over_new_year

pub type Outcome =
  | undecided(Reason)
  | combined(copying_days: Length)
  | usual_books
  | transferred(season: SeasonId, to: Span)

// `served_by` is the booklet on the shelf from which a combined meeting is sung, if there is one.
pub data Meeting {
  pair: Pair,
  shared: Span,
  rule: Rule?,
  outcome: Outcome,
  served_by: Booklet? = none,
}

// Returns the booklet that has to be copied for this meeting, if one does.
pub fn Meeting.lacking(self) -> Booklet? {
  claim every booklet: Booklet { (result == booklet) == terms.lacks(self, booklet) }

  if @outcome is not :combined(_) or @served_by is not none { return none }
  Booklet(@pair, days: (try @rule).days)
}

// Lists the meetings that transfers have parted, with those that still stand, in order of date.
pub fn meetings(
  observances: [Observance],
  rules: [Rule],
  made: [Booklet],
  alignment: Alignment,
) -> List<Meeting> {
  proved require have_own_scopes(rules) and terms.no_transfer_is_due(observances, rules, alignment)
  proved require every placed in observances {
    every transfer in placed.transfers {
      transfer.rule.ruling is :transfer(_, _)
        and terms.is_in_force(transfer.rule, rules, transfer.shared.first, alignment)
    }
  }

  claim terms.are_in_order(result)
  claim terms.lists_each_meeting(result, observances)
  claim terms.lists_each_transfer(result, observances)
  claim every meeting in result { terms.really_happens(meeting, observances) }
  claim every meeting in result { terms.follows_its_rule(meeting, rules, alignment) }
  claim every meeting in result {
    terms.gives_true_reason(meeting, observances, rules, alignment)
  }

  claim every meeting in result { terms.names_what_serves(meeting, made, alignment.pascha) }

  parted = observances.flat_map(
    moved => moved.transfers.map(transfer => parted_by(transfer, moved.season.id))
  )
  standing =
    overlaps(observances).map(overlap => judge(overlap, observances, rules, made, alignment))
  (parted + standing).sorted_by(meeting => meeting.shared.first)
}

fn parted_by(transfer: Transfer, season: SeasonId) -> Meeting {
  rule = transfer.rule
  Meeting {
    pair: rule.pair,
    shared: transfer.shared,
    rule,
    outcome: :transferred(season, transfer.to),
  }
}

fn judge(
  overlap: Overlap,
  observances: [Observance],
  rules: [Rule],
  made: [Booklet],
  alignment: Alignment,
) -> Meeting {
  proved require is_real(overlap, observances)
    and terms.no_transfer_is_due(observances, rules, alignment)
  claim terms.is_meeting_of(result, observances[overlap.fixed], observances[overlap.movable])
  claim terms.follows_its_rule(result, rules, alignment)
  claim terms.gives_true_reason(result, observances, rules, alignment)
  claim terms.names_what_serves(result, made, alignment.pascha)

  rule = rule_for(rules, overlap.pair, overlap.shared.first, alignment)
  outcome: Outcome = match rule?.ruling {
    none => :undecided(:no_rule)
    some(:combine(days)) => :combined(days)
    some(:usual_books) => :usual_books

    // Every transfer that stays in the year has been made, so only the scribe can settle this.
    some(:transfer(cycle, _)) => {
      mover = observances[if cycle == :fixed { overlap.fixed } else { overlap.movable }]
      is_made = mover.transfers.any(transfer => transfer.rule == rule)
      :undecided(if is_made { :still_meet } else { :over_new_year })
    }
  }

  served_by = if rule is some(asking) and outcome is :combined(_) {
    serving(made, asking, overlap.shared.first, alignment.pascha)
  } else {
    none
  }

  Meeting { pair: overlap.pair, shared: overlap.shared, rule, outcome, served_by }
}

// Of the booklets that serve, this is the most particular, and among those the rule's own.
fn serving(made: [Booklet], rule: Rule, day: Day, pascha: Day) -> Booklet? {
  claim (result is none) == made.all(booklet => not terms.serves(booklet, rule, day, pascha))
  claim if result is some(found) { made.has(found) and terms.serves(found, rule, day, pascha) }

  made
    .filter(
      booklet => booklet.pair() == rule.pair
        and booklet.days.covers(day, pascha)
        and particularity(booklet.days) >= particularity(rule.days)
    )
    .min_by(booklet => (-particularity(booklet.days), booklet.days != rule.days))
}
