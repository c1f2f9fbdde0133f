// Lays copying time before each booklet, as late as the scribes' other work allows.
import ./days { Day, Span, is_sunday }
import ./needs { Need }
import ./seasons { Length }

part proofs/copying

// Nothing is laid before `earliest` or after `latest`, where the days of rest aren't known.
pub data Workdays { earliest: Day, latest: Day, rests: List<Span> }

pub fn Workdays.has(self, day: Day) -> Bool {
  claim if result { day >= @earliest }

  @earliest <= day <= @latest and not is_sunday(day) and not @rests.any(rest => rest.has(day))
}

// Counts the workdays from `first` up to the day before `end`.
pub spec fn workdays_between(workdays: Workdays, first: Day, end: Day) -> Int {
  decreases end - first

  if first >= end { return 0 }
  workdays_between(workdays, first + 1, end) + if workdays.has(first) { 1 } else { 0 }
}

// Returns the span from `first` that ends on its `count`th workday, if that comes before `end`.
pub fn Workdays.run_from(self, first: Day, count: Length, end: Day) -> Span? {
  claim if result is some(run) {
    run.first == first
      and run.last < end
      and @has(run.last)
      and workdays_between(self, first, run.last + 1) == count
  }

  claim if result is none { workdays_between(self, first, end) < count }

  var found = 0
  for last in first..end {
    invariant found < count and found == workdays_between(self, first, last)

    if @has(last) { found += 1 }
    if found == count { return Span { first, last } }
  }

  none
}

// Returns the latest span from `from` to before `end` that has `count` workdays, and begins and
// ends on one.
fn Workdays.last_run(self, count: Length, from: Day, end: Day) -> Span? {
  claim if result is some(run) {
    from <= run.first
      and run.last < end
      and workdays_between(self, run.first, run.last + 1) == count
  }

  claim if result is some(run) {
    @has(run.first) and @has(run.last) and every day in run.last + 1..end { not @has(day) }
  }

  claim if result is some(run) { workdays_between(self, run.first + 1, end) < count }
  claim if result is none { workdays_between(self, from, end) < count }

  var last = end - 1
  while last >= from and not @has(last) { last -= 1 }

  var first = last + 1, found = 0
  while found < count {
    invariant found == workdays_between(self, first, end)

    if first <= from { return none }
    first -= 1
    if @has(first) { found += 1 }
  }

  Span { first, last }
}

// Returns the booklet's last run before it's due that lies clear of the spans that are `taken`.
fn Workdays.last_free_run(self, need: Need, taken: [Span]) -> Span? {
  claim if result is some(run) { is_room(run, need, taken, self) }
  claim if result is some(run) {
    workdays_between(self, run.first, run.last + 1) == need.copying_days
  }

  claim every other: Span {
    if is_room(other, need, taken, self) { result is some(run) and other.first <= run.first }
  }

  claim any edge: Day {
    is_edge(edge, need, taken) and reaches(result, edge, need, self)
  }

  var end = need.due
  latest_first = taken.sorted_by(span => -span.last)
  for at, span in latest_first {
    // `end` is before all the work that has been passed, and there's no room from there on.
    invariant is_edge(end, need, taken) and latest_first[..at].all(passed => end <= passed.first)
    invariant every other: Span {
      if is_room(other, need, taken, self) { other.last < end }
    }

    if @last_run(need.copying_days, span.last + 1, end) is some(run) { return run }
    end = min(end, span.first)
  }

  @last_run(need.copying_days, @earliest, end)
}

// A scribe, by their place in the house's list, and the days that they give to one booklet.
pub data Stint { scribe: Size, span: Span }

// A job that's marked as begun is displaced if it no longer fits as planned, and is laid afresh.
pub type Start = unmarked | begun | displaced

// A job has no stint if there's no room for it.
pub data Job { need: Need, stint: Stint?, start: Start = :unmarked }

// The scribe has just the days that the booklet takes, and has finished before it's due. For a job
// with no stint, see `is_fitted_in`.
pub spec fn is_timely(job: Job, workdays: Workdays) -> Bool {
  stint = job.stint else return true
  stint.span.last < job.need.due
    and workdays_between(workdays, stint.span.first, stint.span.last + 1) == job.need.copying_days
}

pub spec fn clash(one: Job, other: Job) -> Bool {
  one.stint is some(a)
    and other.stint is some(b)
    and a.scribe == b.scribe
    and a.span.first <= b.span.last
    and b.span.first <= a.span.last
}

// Every workday from `first` up to the day before `end` is taken by one of this scribe's jobs.
spec fn is_busy(scribe: Int, first: Day, end: Day, jobs: [Job], workdays: Workdays) -> Bool {
  every day in first..end {
    if workdays.has(day) { jobs.any(job => takes(job, scribe, day)) }
  }
}

spec fn takes(job: Job, scribe: Int, day: Day) -> Bool {
  job.stint is some(stint) and stint.scribe == scribe and stint.span.first <= day <= stint.span.last
}

// A job goes to one of the house's scribes. Unless it's begun, it's laid as late as it fits.
pub spec fn is_fitted_in(job: Job, jobs: [Job], scribes: Size, workdays: Workdays) -> Bool {
  if job.stint is some(stint) and stint.scribe >= scribes { return false }
  job.start == :begun
    or (is_latest(job, jobs, scribes, workdays) and leaves_no_gap(job, jobs, scribes, workdays))
}

// No scribe has free days in a row, before it's due, in which they could begin it later. For a job
// with no stint, none has such days at all.
spec fn is_latest(job: Job, jobs: [Job], scribes: Size, workdays: Workdays) -> Bool {
  every scribe in 0..scribes {
    every span: Span {
      is_enough = span.last < job.need.due
        and workdays_between(workdays, span.first, span.last + 1) >= job.need.copying_days
      if is_enough and jobs.all(other => other == job or not is_in_the_way(other, scribe, span)) {
        job.stint is some(stint) and span.first <= stint.span.first
      }
    }
  }
}

spec fn is_in_the_way(job: Job, scribe: Int, span: Span) -> Bool {
  job.stint is some(stint)
    and stint.scribe == scribe
    and stint.span.first <= span.last
    and span.first <= stint.span.last
}

// Only a begun booklet leaves gaps. Any other scribe has no idle workday from a job until it's due,
// and lacks time for one only if they're busy from some day on, with too few workdays before that.
spec fn leaves_no_gap(job: Job, jobs: [Job], scribes: Size, workdays: Workdays) -> Bool {
  if job.stint is some(stint) {
    return has_begun(stint.scribe, jobs)
      or is_busy(stint.scribe, stint.span.first, job.need.due, jobs, workdays)
  }

  every scribe in 0..scribes {
    has_begun(scribe, jobs) or lacks_time(scribe, job.need, jobs, workdays)
  }
}

spec fn has_begun(scribe: Int, jobs: [Job]) -> Bool {
  jobs.any(job => job.start == :begun and job.stint is some(stint) and stint.scribe == scribe)
}

spec fn lacks_time(scribe: Int, need: Need, jobs: [Job], workdays: Workdays) -> Bool {
  any day: Day {
    is_busy(scribe, day, need.due, jobs, workdays)
      and workdays_between(workdays, workdays.earliest, day) < need.copying_days
  }
}

pub spec fn none_clash(jobs: [Job]) -> Bool {
  every i in 0..jobs.size {
    every j in 0..jobs.size { i == j or not clash(jobs[i], jobs[j]) }
  }
}

// Lays each job that isn't begun. The last is placed first, and the earlier ones make way for it.
// So finishing the first booklet never disturbs the rest.
pub fn schedule(listed: [Job], scribes: Size, workdays: Workdays) -> List<Job> {
  proved require none_clash(listed) and every later in 0..listed.size {
    every earlier in 0..later { listed[earlier].need.due <= listed[later].need.due }
  }

  proved require every job in listed {
    is_timely(job, workdays)
      and (job.stint is none or (job.start == :begun and is_fitted_in(job, [], scribes, workdays)))
  }

  claim are_laid_from(0, result, listed) and none_clash(result)
  claim every job in result { is_timely(job, workdays) }
  claim every job in result { is_fitted_in(job, result, scribes, workdays) }

  var jobs: List<Job> = listed
  for i in reverse 0..listed.size {
    invariant are_laid_from(i, jobs, listed) and none_clash(jobs)
    invariant every k in i..jobs.size { is_fitted_in(jobs[k], jobs, scribes, workdays) }

    if jobs[i].start == :begun { continue }

    spec before = jobs
    jobs[i].stint = best_stint(jobs[i], jobs, jobs[i + 1..], scribes, workdays)
    proof stays_fitted_in(jobs[i], before + [jobs[i]], jobs, scribes, workdays)
    prove every k in i + 1..jobs.size { is_fitted_in(jobs[k], jobs, scribes, workdays) } by {
      // One more stint makes no room for a job that has already been laid.
      stays_fitted_in(jobs[k], before, jobs, scribes, workdays)
    }
  }

  jobs
}

// Chooses the scribe who can begin latest, and among equals the one who has the least to do. Only
// the `later` jobs count for that, so that marking an earlier one as begun moves no other.
fn best_stint(job: Job, jobs: [Job], later: [Job], scribes: Size, workdays: Workdays) -> Stint? {
  proved require every other in jobs {
    other.stint is none
      or other.start == :begun
      or (job.need.due <= other.need.due and leaves_no_gap(other, jobs, scribes, workdays))
  }

  spec chosen = Job { ..job, stint: result }
  claim if result is some(stint) { stint.scribe < scribes }
  claim is_latest(chosen, jobs + [chosen], scribes, workdays)
  claim leaves_no_gap(chosen, jobs + [chosen], scribes, workdays)
  claim is_timely(chosen, workdays)
  claim every other in jobs { not clash(chosen, other) }

  var offers = List<Stint>()
  for scribe in 0..scribes {
    invariant every offer in offers {
      offer.scribe < scribe and is_offer(offer.scribe, offer.span, job.need, jobs, workdays)
    }

    invariant every passed in 0..scribe {
      offers.any(offer => offer.scribe == passed)
        or is_offer(passed, none, job.need, jobs, workdays)
    }

    span = offer_of(scribe, job.need, jobs, workdays) else continue
    offers.push(Stint { scribe, span })
  }

  offers.min_by(offer => (-offer.span.first, workload(later, offer.scribe)))
}

fn offer_of(scribe: Size, need: Need, jobs: [Job], workdays: Workdays) -> Span? {
  proved require every other in jobs {
    if other.stint is some(stint) and stint.scribe == scribe and not has_begun(scribe, jobs) {
      is_busy(scribe, stint.span.first, need.due, jobs, workdays)
    }
  }

  claim is_offer(scribe, result, need, jobs, workdays)

  taken = jobs.filter_map(job => if job.stint?.scribe == scribe { job.stint?.span } else { none })
  workdays.last_free_run(need, taken)
}

fn workload(jobs: [Job], scribe: Size) -> Int {
  jobs.filter(job => job.stint?.scribe == scribe).sum(job => job.need.copying_days)
}
