// What the rule dialog starts from.
import ./calendar { Year }
import ./chosen_days { ChosenDays, Run }
import ./days { Day, weekday }
import ./meetings { Meeting }
import ./plan { Plan }
import ./rules { Pair, Rule }
import ./seasons { Offset }

// `original` is the rule that's being changed, unless a new one is being written.
pub data Draft { pair: Pair, original: Rule?, days: ChosenDays, only_in: Year? }

pub fn Draft.new(pair: Pair, original: Rule?) -> Draft {
  Draft { pair, original, days: original?.days else :any_day, only_in: original?.only_in }
}

// Where two seasons meet again after their own rule's transfer, a rule for more than that meeting's
// day could outrank the transfer's, or replace it.
pub fn draft_for(meeting: Meeting, plan: Plan) -> Draft {
  follows_transfer =
    plan.meetings.any(other => other.pair == meeting.pair and other.outcome is :transferred(_, _))
  if meeting.outcome is not :undecided(_) or not follows_transfer {
    return Draft(meeting.pair, meeting.rule)
  }

  Draft {
    pair: meeting.pair,
    original: none,
    days: just(meeting.shared.first, plan.pascha),

    // A standing rule wouldn't come into force where a decision for the year is.
    only_in: meeting.rule?.only_in,
  }
}

// A transfer can lead to a day that's too far from Pascha for a rule. Its weekday is the next best.
fn just(day: Day, pascha: Day) -> ChosenDays {
  if Offset.of(day - pascha) is some(offset) {
    return :from_pascha(Run { first: offset, last: offset })
  }

  var is_chosen = [false; 7]
  is_chosen[weekday(day)] = true
  :weekdays(is_chosen)
}
