// The page's state: the house's records, the year that's shown, and the plan that follows.
import locale
import storage
import time
import extra/undo
import ./calendar { Year }
import ./days { Day }
import ./house { House }
import ./plan { plan_year }
import ./sample { sample_house }
import ./words { Dates }

// The full moons of Pascha repeat after this many years.
const lunar_cycle = 19

pub const records_key = "house"

live saved = storage.slot(
  records_key,
  sample_house(),
  from_text: house.from_json,
  on.outside_change: @history.clear(),
)

var history = undo.History<House>.new()

pub var today: Day = local_date().day_number()
pub var year: Year = nearest_year(local_date().year)

pub live records = @saved.value
pub live is_unreadable = @saved.is_unreadable
pub live is_sample = @records == sample_house()
pub live can_undo = @history.can_undo()
pub live can_redo = @history.can_redo()
pub live shown = plan_year(@records, @year)
pub live dates = dates_in(@year)
pub live current_year = nearest_year(@records.calendar.date_of(@today).year)

// These turn a whole cycle at a time, so that they stay still while one of them is chosen.
live first_nearby = @year - (@year - (@current_year - 1)).floor_mod(lunar_cycle)

pub live nearby_years =
  List.filled_by(lunar_cycle, i => @first_nearby + i).filter_map(number => Year.of(number))

pub fn dates_in(understood: Year) -> Dates {
  Dates { calendar: @records.calendar, year: understood }
}

fn local_date() -> time.Date { locale.local_date(Clock.now()) else time.date(Clock.now()) }

fn nearest_year(number: Int) -> Year { number.clamp(calendar.first_year, calendar.last_year) }

// The page may be left open on a desk for days.
task follow_the_date {
  loop {
    await sleep(10m)
    @today = local_date().day_number()
  }
}

pub fn show_year(number: Int) { @year = nearest_year(number) }

// Every change to the records comes through here, so that it's saved and can be undone.
pub fn change<E>(make_change: pure fn(edit House) fails E) fails E {
  before = @saved.change(latest => {
    unchanged = copy latest
    make_change(edit latest)
    unchanged
  })

  if before != @records { @history.record(before) }
}

pub fn undo_change() {
  var restored = copy @records
  if @history.undo(edit restored) { @saved.set(restored) }
}

pub fn redo_change() {
  var restored = copy @records
  if @history.redo(edit restored) { @saved.set(restored) }
}
