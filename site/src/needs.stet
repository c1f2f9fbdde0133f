// Works out which booklets a year's meetings call for.
import ./booklets { Booklet }
import ./days { Day }
import ./meetings { Meeting }
import ./seasons { Length }
import ./terms

// A booklet that's wanted by a date. The choir is to have it on the morning that it's due.
pub data Need { booklet: Booklet, copying_days: Length, first_sung: Day, due: Day }
  where due <= first_sung

pub type RehearsalDays = Int where 0 <= it <= 365, "Give a number of days from 0 to 365."

pub spec fn are_due_in_order(needs: [Need]) -> Bool {
  every later in 0..needs.size {
    every earlier in 0..later { needs[earlier].due <= needs[later].due }
  }
}

// `meetings` is in order of date, so a booklet that two of them lack is wanted for the first.
pub fn wanted(meetings: [Meeting], rehearsal_days: RehearsalDays) -> List<Need> {
  proved require terms.are_in_order(meetings)
  claim are_due_in_order(result)
  claim every later in 0..result.size {
    every earlier in 0..later { result[earlier].booklet != result[later].booklet }
  }

  claim every sung in meetings {
    if sung.outcome is :combined(_) and sung.served_by is none and sung.rule is not none {
      result.any(listed => terms.lacks(sung, listed.booklet))
    }
  }

  claim every listed in result { terms.is_called_for(listed, meetings, rehearsal_days) }

  var needs = List<Need>()
  for meeting in meetings {
    :combined(copying_days) = meeting.outcome else continue
    booklet = meeting.lacking() else continue
    if needs.any(need => need.booklet == booklet) { continue }

    first_sung = meeting.shared.first
    needs.push(Need { booklet, copying_days, first_sung, due: first_sung - rehearsal_days })
  }

  needs
}
