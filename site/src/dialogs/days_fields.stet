// The fields in which the days of a rule or a booklet are chosen.
import ../chosen_days { ChosenDays, Run }
import ../editing { Problem }
import ../words
import ./parts { OffsetEntry, OffsetFields }

pub table Kind | label: Str {
  any_day      | "any day"
  weekdays     | "chosen weekdays"
  one_day      | "one day, counted from Pascha"
  run          | "a run of days, counted from Pascha"
}

// It has every kind's fields, so that nothing typed is lost while another kind is tried.
pub data DaysEntry {
  kind: Kind = :any_day,
  is_chosen: [Bool; 7] = [false; 7],
  first: OffsetEntry = OffsetEntry { days: none, side: :before },
  last: OffsetEntry = OffsetEntry { days: none, side: :before },
}

pub fn DaysEntry.new(chosen: ChosenDays) -> DaysEntry {
  match chosen {
    :any_day => DaysEntry {}
    :weekdays(is_chosen) => DaysEntry { kind: :weekdays, is_chosen }
    :from_pascha(run) => DaysEntry {
      kind: if run.first == run.last { :one_day } else { :run },
      first: OffsetEntry(run.first),
      last: OffsetEntry(run.last),
    }
  }
}

pub fn DaysEntry.days(self) -> ChosenDays {
  match @kind {
    :any_day => :any_day
    :weekdays => {
      if not @is_chosen.has(true) { fail Problem("Choose at least one weekday.") }
      if not @is_chosen.has(false) { fail Problem("For all seven weekdays, choose “any day”.") }
      :weekdays(@is_chosen)
    }
    :one_day => :from_pascha(Run { first: @first.offset(), last: @first.offset() })
    :run => {
      (first, last) = (@first.offset(), @last.offset())
      if last < first { fail Problem("The run of days ends before it begins.") }
      :from_pascha(Run { first, last })
    }
  }
}

test "days that are opened and saved are unchanged" (chosen: ChosenDays) {
  expect DaysEntry(chosen).days() == chosen
}

pub view DaysFields(edit entry: DaysEntry) {
  <label>
    "For a meeting that begins on"
    <select value={edit @entry.kind}>
      for kind in Kind.all { <option value={kind.name}>{kind.label}</option> }
    </select>
  </label>
  match @entry.kind {
    :any_day => {}
    :weekdays => <div class="weekdays" role="group" aria-label="Weekdays">
      for weekday in words.week {
        <label>
          <input type="checkbox" checked={edit @entry.is_chosen[weekday]}/>
          {words.weekday_name(weekday)}
        </label>
      }
    </div>
    :one_day => <div class="fields">
      <OffsetFields label="Which day" side_label="Day counted" entry={edit @entry.first}/>
    </div>
    :run => <div class="fields">
      <OffsetFields label="First day" side_label="First day counted" entry={edit @entry.first}/>
      <OffsetFields label="Last day" side_label="Last day counted" entry={edit @entry.last}/>
    </div>
  }
}
