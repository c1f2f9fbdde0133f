// The meetings of a year, and what comes of each.
import ./days { Span }
import ./placing { Observance, Overlap, Transfer, overlaps }
import ./rules { Pair, Rule, have_own_scopes, rule_for }
import ./seasons { Alignment, Length, SeasonId }
import ./terms

// Why a meeting is left for the scribe. In the last two cases, its rule is a transfer.
pub type Reason = no_rule | still_meet | over_new_year

pub type Outcome =
  | undecided(Reason)
  | combined(copying_days: Length)
  | usual_books
  | transferred(season: SeasonId, to: Span)

pub data Meeting { pair: Pair, shared: Span, rule: Rule?, outcome: Outcome }

// Lists the meetings that transfers have parted, with those that still stand, in order of date.
pub fn meetings(observances: [Observance], rules: [Rule], alignment: Alignment) -> List<Meeting> {
  proved require have_own_scopes(rules) and terms.no_transfer_is_due(observances, rules, alignment)
  proved require every placed in observances {
    every transfer in placed.transfers {
      transfer.rule.ruling is :transfer(_, _)
        and terms.is_in_force(transfer.rule, rules, transfer.shared.first, alignment)
    }
  }

  claim terms.are_in_order(result)
  claim terms.lists_each_meeting(result, observances)
  claim terms.lists_each_transfer(result, observances)
  claim every meeting in result { terms.really_happens(meeting, observances) }
  claim every meeting in result { terms.follows_its_rule(meeting, rules, alignment) }
  claim every meeting in result {
    terms.gives_true_reason(meeting, observances, rules, alignment)
  }

  parted = observances.flat_map(
    moved => moved.transfers.map(transfer => parted_by(transfer, moved.season.id))
  )
  standing = overlaps(observances).map(overlap => judge(overlap, observances, rules, alignment))
  (parted + standing).sorted_by(meeting => meeting.shared.first)
}

fn parted_by(transfer: Transfer, season: SeasonId) -> Meeting {
  rule = transfer.rule
  Meeting {
    pair: rule.pair,
    shared: transfer.shared,
    rule,
    outcome: :transferred(season, transfer.to),
  }
}

fn judge(
  overlap: Overlap,
  observances: [Observance],
  rules: [Rule],
  alignment: Alignment,
) -> Meeting {
  rule = rule_for(rules, overlap.pair, overlap.shared.first, alignment)
  outcome: Outcome = match rule?.ruling {
    none => :undecided(:no_rule)
    some(:combine(days)) => :combined(days)
    some(:usual_books) => :usual_books

    // Every transfer that stays in the year has been made, so only the scribe can settle this.
    some(:transfer(cycle, _)) => {
      mover = observances[if cycle == :fixed { overlap.fixed } else { overlap.movable }]
      is_made = mover.transfers.any(transfer => transfer.rule == rule)
      :undecided(if is_made { :still_meet } else { :over_new_year })
    }
  }

  Meeting { pair: overlap.pair, shared: overlap.shared, rule, outcome }
}
