// Which dialog is open, and the one way in which a dialog can change the records.
import ./calendar { Calendar, Year }
import ./chosen_scribe { ChosenScribe }
import ./days { Day }
import ./drafts { Draft }
import ./house { House }
import ./planner
import ./rules { Rule }
import ./season_drafts { SeasonDraft }
import ./seasons { Season }

pub type Editor = rule(Draft) | season(SeasonDraft) | pascha(Year) | scribe(ChosenScribe)

// What's wrong with a form, in words for the scribe.
pub data Problem { message: Text }

pub fn Problem.new(message: Str) -> Problem { Problem { message } }

pub const outdated =
  Problem("This has been changed since you opened it. Cancel, and open it again.")

// The part of the records that a dialog is about.
type Subject =
  | nothing
  | season(Season?)
  | rules(fixed: Season?, movable: Season?, rules: List<Rule>)
  | pascha(calendar: Calendar, entered: Day?)

fn subject_of(dialog: Editor, records: House) -> Subject {
  match dialog {
    :season(draft) => if draft.id is some(id) { :season(records.season(id)) } else { :nothing }
    :rule(draft) => :rules(
      records.season(draft.pair.fixed),
      records.season(draft.pair.movable),
      records.rules.filter(rule => rule.pair == draft.pair),
    )
    :pascha(year) => :pascha(records.calendar, records.paschalion.entered(year))

    // He has no id to be looked up by, so `ChosenScribe` looks for another tab's work itself.
    :scribe(_) => :nothing
  }
}

pub var editor: Editor? = none
var subject_at_opening: Subject = :nothing

pub fn open(chosen: Editor) {
  @editor = chosen
  @subject_at_opening = subject_of(chosen, planner.records)
}

pub fn close() { @editor = none }

// Makes the open dialog's change, and closes it. Another tab may have changed its subject
// meanwhile, or replaced the records so that the same ids now belong to other feasts.
pub fn finish<E>(make_change: pure fn(edit House) fails E) fails E | Problem {
  dialog = @editor else panic("only an open dialog has buttons")
  shown = copy @subject_at_opening
  planner.change(latest => {
    if subject_of(dialog, latest) != shown { fail outdated }
    make_change(edit latest)
  })

  close()
}
