// The page's state: the house's records, the year that's shown, and the plan that follows.
import locale
import time
import ./calendar { Year }
import ./days { Day }
import ./plan { plan_year }
import ./sample { sample_house }
import ./words { Dates }

pub var records = sample_house()
pub var today: Day = local_date().day_number()
pub var year: Year = nearest_year(local_date().year)

pub live shown = plan_year(@records, @year)
pub live dates = Dates { calendar: @records.calendar, year: @year }
pub live current_year = nearest_year(@records.calendar.date_of(@today).year)

fn local_date() -> time.Date { locale.local_date(Clock.now()) else time.date(Clock.now()) }

fn nearest_year(number: Int) -> Year { number.clamp(calendar.first_year, calendar.last_year) }

// The page may be left open on a desk for days.
task follow_the_date {
  loop {
    await sleep(10m)
    @today = local_date().day_number()
  }
}

pub fn show_year(number: Int) { @year = nearest_year(number) }
