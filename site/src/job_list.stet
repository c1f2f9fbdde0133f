// The combinations that have no booklet yet, and when each is to be copied.
import icons { Icon }
import widgets/toasts
import ./begun { Mark }
import ./booklets { Booklet }
import ./books/shelf
import ./copying { Job, Stint }
import ./highlight
import ./outlook
import ./pair_name { PairName }
import ./phrases
import ./planner
import ./progress { tone }
import ./row_button { RowButton }
import ./words { day_count }

pub view JobList() {
  live jobs = planner.shown.jobs

  <section class="jobs" tabindex="-1">
    <header>
      <h2>"Booklets to copy"</h2>
      if not @jobs.is_empty() {
        <p>"{day_count(@jobs.sum(job => job.need.copying_days))} at the desk in all"</p>
      }
    </header>
    if @jobs.is_empty() {
      <p class="empty">"No combination in {planner.year} lacks a booklet."</p>
    }
    <ol class="entries">
      for job in @jobs key row_key(job.need.booklet) {
        <JobEntry job={job}/>
      }
    </ol>
    if planner.shown.undecided_count() > 0 {
      <p class="note">"Nothing is copied for a meeting until you have decided it."</p>
    }
    if outlook.early_start(planner.records, planner.year) is some(day) {
      <p class="note early-start">
        "Copying for {planner.year + 1} has to begin on {planner.dates.date(day)}, before this year is out."
      </p>
    }
  </section>
}

fn row_key(booklet: Booklet) -> Text {
  "{booklet.fixed} {booklet.movable} {words.chosen_days(booklet.days)}"
}

view JobEntry(job: Job) {
  live need = job.need
  live booklet = @need.booklet
  live standing =
    progress.progress(job, planner.shown.meetings, planner.shown.workdays, planner.today)
  live title = phrases.booklet_title(planner.records, @booklet)

  <li
    class.lit={highlight.lit == @booklet.pair()}
    on.pointerenter={highlight.light(@booklet.pair())}
    on.pointerleave={highlight.light(none)}
  >
    <span class="quill"><Icon name={icons.feather}/></span>
    <div>
      <h3><PairName pair={@booklet.pair()}/><i>{phrases.days_suffix(@booklet.days)}</i></h3>
      <p class="due">
        <strong>"Ready by {planner.dates.with_weekday(@need.due)}"</strong>
        ", to be sung on {planner.dates.date(@need.first_sung)}."
      </p>
      if job.stint is some(stint) {
        <p class="when">
          "{planner.records.scribes[stint.scribe]}, {planner.dates.span(stint.span)} "
          "({day_count(@need.copying_days)} of copying)"
        </p>
      }
      match job.start {
        :unmarked => {}
        :begun => <p class="begun">"Begun"</p>
        :displaced => <p class="begun displaced">"Begun, but it no longer fits as planned"</p>
      }
      // A job that's begun isn't also said to begin later.
      if job.start != :begun or @standing is not :ahead(_) {
        <p class="status {tone(@standing)}">{@standing.label()}</p>
      }
    </div>
    <div class="actions" tabindex="-1">
      <RowButton label="Mark as made" subject={@title} on.press={shelf.mark_made(@booklet)}/>
      if job.start != :begun and job.stint is some(stint) {
        <RowButton label="Mark as begun" subject={@title} on.press={mark_begun(@booklet, stint)}/>
      }
      if job.start != :unmarked {
        <RowButton label="Mark as not begun" subject={@title} on.press={mark_not_begun(@booklet)}/>
      }
    </div>
  </li>
}

fn mark_begun(booklet: Booklet, stint: Stint) {
  scribe = planner.records.scribes[stint.scribe]
  mark = Mark {
    year: planner.year,
    pair: booklet.pair(),
    days: booklet.days,
    scribe,
    first: stint.span.first,
  }

  planner.change(house => house.mark_begun(mark)) catch _ {
    toasts.show("That booklet is no longer to be copied.", kind: :error)
  }
}

fn mark_not_begun(booklet: Booklet) {
  year = planner.year
  planner.change(house => house.mark_not_begun(year, booklet))
}
