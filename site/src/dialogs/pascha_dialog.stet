// The dialog in which the scribe enters a year's date of Pascha.
import ../calendar { Year }
import ../days { weekday }
import ../editing { Problem }
import ../paschalion
import ../planner
import ../words
import ./parts { DateEntry, DateFields, FormDialog }

pub view PaschaDialog(year: Year) {
  var entry = current_date(year)

  <FormDialog
    title="Pascha in {year}"
    save={() => enter(year, @entry)}
    can_remove={planner.records.paschalion.entered(year) is not none}
    remove={() => forget(year)}
  >
    <p>
      "Enter its date by the {planner.records.calendar.label}. Without an entry, the page reckons it "
      "as {planner.dates_in(year).date(paschalion.reckoned(year))}."
    </p>
    <div class="fields"><DateFields entry={edit @entry}/></div>
  </FormDialog>
}

fn current_date(year: Year) -> DateEntry {
  date = planner.records.calendar.date_of(planner.records.paschalion.pascha(year))
  DateEntry { month: date.month, day: date.day }
}

fn enter(year: Year, entry: DateEntry) {
  dates = planner.dates_in(year)
  day = dates.calendar.day_of(year, entry.month, entry.checked_day())
  editing.finish(house => house.paschalion.enter(year, day)) catch paschalion.Refusal(refusal) {
    fail Problem(match refusal {
      :out_of_season => "Pascha must fall within {dates.span(paschalion.limits(year))}."
      :not_a_sunday =>
        "Pascha is a Sunday, but {dates.date(day)} {year} is a {words.weekday_name(weekday(day))}."
    })
  }
}

fn forget(year: Year) { editing.finish(house => house.paschalion.forget(year)) }
