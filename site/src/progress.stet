// How a job that isn't finished stands on a given day.
import ./copying { Job, Workdays }
import ./days { Day }
import ./meetings { Meeting }
import ./terms
import ./words { day_count }

pub type Progress =
  | ahead(days: Int)
  | under_way(days_left: Int)
  | no_room
  | late(days: Int)
  | missed

pub fn progress(job: Job, meetings: [Meeting], workdays: Workdays, today: Day) -> Progress {
  spec is_needed = any sung in meetings {
    terms.lacks(sung, job.need.booklet) and today <= sung.shared.last
  }

  // From the day that it's due, a booklet is called late until the last service that needs it.
  claim (result == :missed) == not is_needed
  claim (result is :late(_)) == (is_needed and today >= job.need.due)

  services = meetings.filter(sung => sung.lacking() == job.need.booklet)
  if services.all(sung => sung.shared.last < today) { return :missed }
  if today >= job.need.due { return :late(today - job.need.due) }

  stint = job.stint else return :no_room
  if today < stint.span.first { return :ahead(stint.span.first - today) }

  var days_left = 0
  for day in today..=stint.span.last {
    if workdays.has(day) { days_left += 1 }
  }

  :under_way(days_left)
}

pub fn Progress.label(self) -> Text {
  match self {
    :ahead(count) => "Begins in {day_count(count)}"
    :under_way(0) => "Should be finished"
    :under_way(count) => "Should be under way, with {day_count(count)} of copying left"
    :no_room => "No scribe has time for it"
    :late(0) => "Due today"
    :late(count) => "Overdue by {day_count(count)}"
    :missed => "Its day has passed"
  }
}

pub table tone(progress: Progress) -> Literal {
  :ahead(_) or :missed => "quiet"
  :under_way(_)        => "warning"
  :no_room or :late(_) => "danger"
}
