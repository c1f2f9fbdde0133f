// What the rule dialog starts from.
import ./calendar { Year }
import ./chosen_days { ChosenDays }
import ./meetings { Meeting }
import ./plan { Plan }
import ./rules { Pair, Rule }

// `original` is the rule that's being changed, unless a new one is being written.
pub data Draft { pair: Pair, original: Rule?, days: ChosenDays, only_in: Year? }

pub fn Draft.new(pair: Pair, original: Rule?) -> Draft {
  Draft { pair, original, days: original?.days else :any_day, only_in: original?.only_in }
}

pub fn draft_for(meeting: Meeting, _plan: Plan) -> Draft { Draft(meeting.pair, meeting.rule) }
