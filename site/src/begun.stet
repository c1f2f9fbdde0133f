// Booklets that a scribe has begun.
import json { Json }
import ./booklets { Booklet }
import ./calendar { Calendar, Year }
import ./chosen_days { ChosenDays }
import ./copying { Job, Stint, Workdays, is_timely, none_clash }
import ./days { Day, Span }
import ./needs { Need }
import ./rules { Pair }
import ./terms { goes_by_its_mark, no_longer_fits }

// Who began a booklet in one year's plan, and when. It holds the scribe's name, since removing
// another changes their place in the list, and a day, which a change of calendar leaves alone.
pub data Mark { year: Year, pair: Pair, days: ChosenDays = :any_day, scribe: Text, first: Day }
  where copying_years(year).has(first)

pub Mark is Json

// A plan's copying lies in its own year and the one before, by either calendar.
fn copying_years(year: Year) -> Span {
  Span.between(Calendar.revised.day_of(year - 1, 1, 1), Calendar.julian.day_of(year, 12, 31))
}

pub fn Mark.booklet(self) -> Booklet { Booklet(@pair, days: @days) }

pub fn Mark.is_for(self, year: Year, booklet: Booklet) -> Bool {
  @year == year and @booklet() == booklet
}

// No booklet has two marks in one year's plan.
pub fn have_own_jobs(marks: [Mark]) -> Bool {
  every i in 0..marks.size {
    every j in 0..i {
      marks[i].year != marks[j].year
        or marks[i].pair != marks[j].pair
        or marks[i].days != marks[j].days
    }
  }
}

// Lists a job for each booklet, and gives each that's begun its stint, if that still fits. Of two
// that one scribe began on one day, the one whose mark comes first keeps its place.
pub fn list_jobs(
  needs: [Need],
  marks: [Mark],
  year: Year,
  scribes: [Text],
  workdays: Workdays,
) -> List<Job> {
  proved require have_own_jobs(marks) and every later in 0..needs.size {
    every earlier in 0..later { needs[earlier].booklet != needs[later].booklet }
  }

  claim result.size == needs.size and every i in 0..result.size { result[i].need == needs[i] }
  claim none_clash(result)
  claim every job in result {
    is_timely(job, workdays) and (job.stint is none or job.start == :begun)
  }

  claim every job in result {
    goes_by_its_mark(job, result, marks, year, scribes, workdays)
  }

  var jobs = needs.map(need => Job { need, stint: none })
  in_turn = marks.sorted_by(mark => mark.first)
  for at, mark in in_turn {
    invariant jobs.size == needs.size and every i in 0..jobs.size { jobs[i].need == needs[i] }
    invariant none_clash(jobs)
    invariant every job in jobs {
      is_timely(job, workdays) and (job.stint is none or job.start == :begun)
    }

    invariant every job in jobs {
      goes_by_its_mark(job, jobs, in_turn[..at], year, scribes, workdays)
    }

    invariant every job in jobs {
      if job.stint is some(stint) { in_turn[at..].all(next => stint.span.first <= next.first) }
    }

    index = jobs.find_where(job => mark.is_for(year, job.need.booklet)) else continue
    need = needs[index]
    stint = mark.stint(need, jobs, scribes, workdays)
    spec before = jobs
    jobs[index] = Job { need, stint, start: if stint is none { :displaced } else { :begun } }
    prove every job in before { job.stint is none or jobs.has(job) }
  }

  jobs
}

// Of `jobs`, only those that were begun no later have their stints yet.
fn Mark.stint(self, need: Need, jobs: [Job], scribes: [Text], workdays: Workdays) -> Stint? {
  proved require every job in jobs {
    if job.stint is some(stint) { job.start == :begun and stint.span.first <= @first }
  }

  spec kept = Job { need, stint: result, start: :begun }
  claim if result is none { no_longer_fits(self, need, jobs, scribes, workdays) }
  claim if result is some(stint) {
    scribes.get(stint.scribe) == @scribe
      and stint.span.first == @first
      and workdays.has(stint.span.last)
  }

  claim is_timely(kept, workdays) and jobs.all(job => not copying.clash(kept, job))

  scribe = try scribes.find(@scribe)
  is_busy = jobs.any(
    job => job.stint is some(stint) and stint.scribe == scribe and @first <= stint.span.last
  )
  if is_busy { return none }

  Stint { scribe, span: try workdays.run_from(@first, need.copying_days, need.due) }
}
