// Which dialog is open, and the one way in which a dialog can change the records.
import ./calendar { Calendar, Year }
import ./days { Day }
import ./drafts { Draft }
import ./house { House }
import ./planner
import ./rules { Rule }
import ./seasons { Season }

pub type Editor =
  | rule(Draft)
  | new_season(Season)
  | season(Season)
  | pascha(Year)
  | scribe(name: Text, place: Size)

// What's wrong with a form, in words for the scribe.
pub data Problem { message: Text }

pub fn Problem.new(message: Str) -> Problem { Problem { message } }

// The part of the records that a dialog is about.
type Subject =
  | nothing_yet
  | season(Season?)
  | rules(fixed: Season?, movable: Season?, rules: List<Rule>)
  | pascha(calendar: Calendar, entered: Day?)
  | scribe(namesakes_below: Int)

fn subject_of(dialog: Editor, records: House) -> Subject {
  match dialog {
    :new_season(_) => :nothing_yet
    :season(season) => :season(records.season(season.id))
    :rule(draft) => :rules(
      records.season(draft.pair.fixed),
      records.season(draft.pair.movable),
      records.rules.filter(rule => rule.pair == draft.pair),
    )
    :pascha(year) => :pascha(records.calendar, records.paschalion.entered(year))

    // A scribe has no id. If his name turns up further down the list, it may be a newcomer's.
    :scribe(name, place) => {
      below = records.scribes[min(place + 1, records.scribes.size)..]
      :scribe(below.count(other => other == name))
    }
  }
}

pub var editor: Editor? = none
var subject_at_opening: Subject = :nothing_yet

pub fn open(chosen: Editor) {
  @editor = chosen
  @subject_at_opening = subject_of(chosen, planner.records)
}

pub fn close() { @editor = none }

// Makes the open dialog's change, and closes it. Another tab may have changed its subject
// meanwhile, or replaced the records so that the same ids now belong to other feasts.
pub fn finish<E>(make_change: pure fn(edit House) fails E) fails E | Problem {
  dialog = @editor else panic("only an open dialog has buttons")
  shown = copy @subject_at_opening
  planner.change(latest => {
    if subject_of(dialog, latest) != shown {
      fail Problem("This has been changed since you opened it. Cancel, and open it again.")
    }

    make_change(edit latest)
  })

  close()
}
