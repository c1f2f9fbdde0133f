// The meetings of a year, and what comes of each.
import ./calendar { Year }
import ./days { Span }
import ./placing { Observance, Overlap, Transfer, overlaps }
import ./rules { Pair, Rule, rule_for }
import ./seasons { Length, SeasonId }
import ./terms

pub type Outcome =
  | undecided
  | combined(copying_days: Length)
  | usual_books
  | transferred(season: SeasonId, to: Span)

pub data Meeting { pair: Pair, shared: Span, rule: Rule?, outcome: Outcome }

// Lists the meetings that transfers have parted, with those that still stand, in order of date.
pub fn meetings(observances: [Observance], rules: [Rule], year: Year) -> List<Meeting> {
  proved require every placed in observances {
    every transfer in placed.transfers {
      transfer.rule.ruling is :transfer(_, _) and terms.is_in_force(transfer.rule, rules, year)
    }
  }

  claim terms.are_in_order(result)
  claim terms.lists_each_meeting(result, observances)
  claim terms.lists_each_transfer(result, observances)
  claim every meeting in result { terms.really_happens(meeting, observances) }
  claim every meeting in result { terms.follows_its_rule(meeting, rules, year) }

  parted = observances.flat_map(
    moved => moved.transfers.map(transfer => parted_by(transfer, moved.season.id))
  )
  standing = overlaps(observances).map(overlap => judge(overlap, rules, year))
  (parted + standing).sorted_by(meeting => meeting.shared.first)
}

fn parted_by(transfer: Transfer, season: SeasonId) -> Meeting {
  rule = transfer.rule
  Meeting {
    pair: rule.pair,
    shared: transfer.shared,
    rule,
    outcome: :transferred(season, transfer.to),
  }
}

fn judge(overlap: Overlap, rules: [Rule], year: Year) -> Meeting {
  rule = rule_for(rules, overlap.pair, year)
  outcome: Outcome = match rule?.ruling {
    none => :undecided
    some(:combine(days)) => :combined(days)
    some(:usual_books) => :usual_books

    // The transfer has been made and the two still meet, so only the scribe can settle it.
    some(:transfer(_, _)) => :undecided
  }

  Meeting { pair: overlap.pair, shared: overlap.shared, rule, outcome }
}
