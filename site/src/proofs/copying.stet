// What the proofs use to show that each job is laid as late as it fits.
part of copying

spec fn is_room(span: Span, need: Need, taken: [Span], workdays: Workdays) -> Bool {
  span.last < need.due
    and workdays_between(workdays, span.first, span.last + 1) >= need.copying_days
    and taken.all(other => other.last < span.first or span.last < other.first)
}

// The booklet is due on this day, or before that other work begins on it.
spec fn is_edge(day: Day, need: Need, taken: [Span]) -> Bool {
  day == need.due or (day < need.due and taken.any(span => span.first == day))
}

// The run ends on the last workday before the edge, or there are too few of those for one.
spec fn reaches(found: Span?, edge: Day, need: Need, workdays: Workdays) -> Bool {
  run = found else return workdays_between(workdays, workdays.earliest, edge) < need.copying_days
  every day in run.last + 1..edge { not workdays.has(day) }
}

spec fn is_free(scribe: Int, span: Span, need: Need, jobs: [Job], workdays: Workdays) -> Bool {
  span.last < need.due
    and workdays_between(workdays, span.first, span.last + 1) >= need.copying_days
    and jobs.all(job => not is_in_the_way(job, scribe, span))
}

// The scribe's latest free days for the booklet, or none if they have no room for it.
spec fn is_offer(scribe: Int, found: Span?, need: Need, jobs: [Job], workdays: Workdays) -> Bool {
  is_last = every span: Span {
    if is_free(scribe, span, need, jobs, workdays) {
      found is some(run) and span.first <= run.first
    }
  }

  run = found
    else return is_last and (has_begun(scribe, jobs) or lacks_time(scribe, need, jobs, workdays))
  is_last
    and is_free(scribe, run, need, jobs, workdays)
    and workdays_between(workdays, run.first, run.last + 1) == need.copying_days
    and (has_begun(scribe, jobs) or is_busy(scribe, run.last + 1, need.due, jobs, workdays))
}

// Nothing has changed but the stints, from `first` on, of the jobs that aren't begun.
pub spec fn are_laid_from(first: Int, jobs: [Job], listed: [Job]) -> Bool {
  jobs.size == listed.size and every i in 0..jobs.size {
    jobs[i].need == listed[i].need
      and jobs[i].start == listed[i].start
      and (jobs[i].stint == listed[i].stint or (first <= i and jobs[i].start != :begun))
  }
}

// More work only makes the scribes busier.
proof fn stays_fitted_in(job: Job, jobs: [Job], more: [Job], scribes: Size, workdays: Workdays) {
  require is_fitted_in(job, jobs, scribes, workdays)
  require every other in jobs { other.stint is none or more.has(other) }
  claim is_fitted_in(job, more, scribes, workdays)
}
