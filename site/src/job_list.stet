// The combinations that have no booklet yet, and when each is to be copied.
import icons { Icon }
import ./books/shelf
import ./copying { Job }
import ./marks { PairName }
import ./outlook
import ./phrases
import ./planner
import ./progress { tone }
import ./row_button { RowButton }
import ./words { day_count }

pub view JobList() {
  live jobs = planner.shown.jobs

  <section class="jobs" tabindex="-1">
    <header>
      <h2>"Booklets to copy"</h2>
      if not @jobs.is_empty() {
        <p>"{day_count(@jobs.sum(job => job.booklet.copying_days))} at the desk in all"</p>
      }
    </header>
    if @jobs.is_empty() {
      <p class="empty">"No combination in {planner.year} lacks a booklet."</p>
    }
    <ol class="entries">
      for job in @jobs key "{job.booklet.pair.fixed} {job.booklet.pair.movable}" {
        <JobEntry job={job}/>
      }
    </ol>
    if planner.shown.undecided_count() > 0 {
      <p class="note">"Nothing is copied for a meeting until you have decided it."</p>
    }
    if outlook.early_start(planner.records, planner.year) is some(day) {
      <p class="note early-start">
        "Copying for {planner.year + 1} has to begin on {planner.dates.date(day)}, before this year is out."
      </p>
    }
  </section>
}

view JobEntry(job: Job) {
  live booklet = job.booklet
  live standing =
    progress.progress(job, planner.shown.meetings, planner.shown.workdays, planner.today)

  <li
    class.lit={marks.lit == @booklet.pair}
    on.pointerenter={marks.light(@booklet.pair)}
    on.pointerleave={marks.light(none)}
  >
    <span class="quill"><Icon name={icons.feather}/></span>
    <div>
      <h3><PairName pair={@booklet.pair}/></h3>
      <p class="due">
        <strong>"Ready by {planner.dates.with_weekday(@booklet.due)}"</strong>
        ", to be sung on {planner.dates.date(@booklet.first_sung)}."
      </p>
      if job.stint is some(stint) {
        <p class="when">
          "{planner.records.scribes[stint.scribe]}, {planner.dates.span(stint.span)} "
          "({day_count(@booklet.copying_days)} of copying)"
        </p>
      }
      <p class="status {tone(@standing)}">{@standing.label()}</p>
    </div>
    <RowButton
      label="Mark as made"
      subject={phrases.title(planner.records, @booklet.pair)}
      on.press={shelf.mark_made(@booklet.pair)}
    />
  </li>
}
