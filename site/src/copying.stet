// Lays copying time before each booklet, as late as the scribes' other work allows.
import ./booklets { Booklet, are_due_in_order }
import ./days { Day, Span, is_sunday }
import ./seasons { Length }

// Nothing is laid before `earliest` or after `latest`, where the days of rest aren't known.
pub data Workdays { earliest: Day, latest: Day, rests: List<Span> }

pub fn Workdays.has(self, day: Day) -> Bool {
  claim if result { day >= @earliest }

  @earliest <= day <= @latest and not is_sunday(day) and not @rests.any(rest => rest.has(day))
}

// Counts the workdays from `first` up to the day before `end`.
pub spec fn workdays_between(workdays: Workdays, first: Day, end: Day) -> Int {
  decreases end - first

  if first >= end { return 0 }
  workdays_between(workdays, first + 1, end) + if workdays.has(first) { 1 } else { 0 }
}

// Returns the latest span before `end` that has `count` workdays, and begins and ends on one.
fn Workdays.last_run(self, count: Length, end: Day) -> Span? {
  claim if result is some(run) {
    run.last < end and workdays_between(self, run.first, run.last + 1) == count
  }

  claim if result is some(run) {
    @has(run.first) and @has(run.last) and every day in run.last + 1..end { not @has(day) }
  }

  claim if result is none { workdays_between(self, @earliest, end) < count }

  var last = end - 1
  while last >= @earliest and not @has(last) { last -= 1 }

  var first = last + 1, found = 0
  while found < count {
    invariant first <= last + 1 and found == workdays_between(self, first, last + 1)
    invariant found == workdays_between(self, first, end)

    if first <= @earliest { return none }
    first -= 1
    if @has(first) { found += 1 }
  }

  Span { first, last }
}

// A scribe, by their place in the house's list, and the days that they give to one booklet.
pub data Stint { scribe: Size, span: Span }

// A job that's marked as begun is displaced if it no longer fits as planned, and is laid afresh.
pub type Start = unmarked | begun | displaced

// A job has no stint if there's no room for it.
pub data Job { booklet: Booklet, stint: Stint?, start: Start = :unmarked }

// The scribe has just the days that the booklet takes, and has finished before it's due. For a job
// with no stint, see `is_fitted_in`.
pub spec fn is_timely(job: Job, workdays: Workdays) -> Bool {
  stint = job.stint else return true
  stint.span.last < job.booklet.due
    and workdays_between(workdays, stint.span.first, stint.span.last + 1)
      == job.booklet.copying_days
}

pub spec fn clash(one: Job, other: Job) -> Bool {
  one.stint is some(a)
    and other.stint is some(b)
    and a.scribe == b.scribe
    and a.span.first <= b.span.last
    and b.span.first <= a.span.last
}

// Every workday from `first` up to the day before `end` is taken by one of this scribe's jobs.
spec fn is_busy(scribe: Int, first: Day, end: Day, jobs: [Job], workdays: Workdays) -> Bool {
  every day in first..end {
    if workdays.has(day) { jobs.any(job => takes(job, scribe, day)) }
  }
}

spec fn takes(job: Job, scribe: Int, day: Day) -> Bool {
  job.stint is some(stint) and stint.scribe == scribe and stint.span.first <= day <= stint.span.last
}

// A job goes to one of the house's scribes, who has no idle workday from then until it's due. It
// goes without only if each of them is busy from some day on, and has too few workdays before that.
pub spec fn is_fitted_in(job: Job, jobs: [Job], scribes: Size, workdays: Workdays) -> Bool {
  due = job.booklet.due
  if job.stint is some(stint) {
    return stint.scribe < scribes and is_busy(stint.scribe, stint.span.first, due, jobs, workdays)
  }

  every scribe in 0..scribes { lacks_time(scribe, job.booklet, jobs, workdays) }
}

spec fn lacks_time(scribe: Int, booklet: Booklet, jobs: [Job], workdays: Workdays) -> Bool {
  any day: Day {
    is_busy(scribe, day, booklet.due, jobs, workdays)
      and workdays_between(workdays, workdays.earliest, day) < booklet.copying_days
  }
}

// The last booklet is placed first, and the earlier ones make way for it. So finishing the first
// booklet never disturbs the rest. The jobs are returned in that order too.
pub fn schedule(booklets: [Booklet], scribes: Size, workdays: Workdays) -> List<Job> {
  proved require are_due_in_order(booklets)
  claim result.size == booklets.size
  claim every i in 0..result.size { result[i].booklet == booklets[booklets.size - 1 - i] }
  claim every job in result { is_timely(job, workdays) }
  claim every job in result { is_fitted_in(job, result, scribes, workdays) }
  claim every i in 0..result.size {
    every j in 0..i { not clash(result[i], result[j]) }
  }

  var jobs = List<Job>()
  for at, booklet in reverse booklets {
    // What's left is due no later than what's placed, so no gap between two jobs is of use to it.
    invariant every job in jobs { booklets[..at].all(sooner => sooner.due <= job.booklet.due) }

    stint = best_stint(booklet, jobs, scribes, workdays)
    spec before = jobs
    jobs.push(Job { booklet, stint })
    proof stay_fitted_in(before, jobs, scribes, workdays)
  }

  jobs
}

// Chooses the scribe who can begin latest, and among equals the one who has the least to do.
fn best_stint(booklet: Booklet, jobs: [Job], scribes: Size, workdays: Workdays) -> Stint? {
  proved require every job in jobs {
    booklet.due <= job.booklet.due and is_fitted_in(job, jobs, scribes, workdays)
  }

  spec chosen = Job { booklet, stint: result }
  claim is_fitted_in(chosen, jobs + [chosen], scribes, workdays)
  claim is_timely(chosen, workdays)
  claim every job in jobs { not clash(chosen, job) }

  var offers = List<Stint>()
  for scribe in 0..scribes {
    span =
      workdays.last_run(booklet.copying_days, free_until(jobs, scribe, booklet.due)) else continue
    offers.push(Stint { scribe, span })
  }

  offers.min_by(offer => (-offer.span.first, workload(jobs, offer.scribe)))
}

// Returns the day on which the scribe begins other work, or `due` if that's sooner.
fn free_until(jobs: [Job], scribe: Size, due: Day) -> Day {
  claim result <= due
  claim result == due or any other in jobs {
    other.stint is some(taken) and taken.scribe == scribe and result == taken.span.first
  }

  claim every other in jobs {
    if other.stint is some(taken) and taken.scribe == scribe { result <= taken.span.first }
  }

  var end = due
  for job in jobs {
    if job.stint is some(stint) and stint.scribe == scribe { end = min(end, stint.span.first) }
  }

  end
}

fn workload(jobs: [Job], scribe: Size) -> Int {
  jobs.filter(job => job.stint?.scribe == scribe).sum(job => job.booklet.copying_days)
}

// More work only makes the scribes busier.
pub proof fn stay_fitted_in(jobs: [Job], more: [Job], scribes: Size, workdays: Workdays) {
  require every job in jobs { more.has(job) and is_fitted_in(job, jobs, scribes, workdays) }
  claim every job in jobs { is_fitted_in(job, more, scribes, workdays) }
}
