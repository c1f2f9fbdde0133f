// Booklets that a scribe has begun.
import json { Json }
import ./calendar { Calendar, Year }
import ./days { Day, Span }
import ./rules { Pair }

// Who began a booklet in one year's plan, and when. It holds the scribe's name, since removing
// another changes their place in the list, and a day, which a change of calendar leaves alone.
pub data Mark { year: Year, pair: Pair, scribe: Text, first: Day }
  where copying_years(year).has(first)

pub Mark is Json

// A plan's copying lies in its own year and the one before, by either calendar.
fn copying_years(year: Year) -> Span {
  Span.between(Calendar.revised.day_of(year - 1, 1, 1), Calendar.julian.day_of(year, 12, 31))
}

pub fn Mark.is_for(self, year: Year, pair: Pair) -> Bool { @year == year and @pair == pair }

// No booklet has two marks in one year's plan.
pub fn have_own_jobs(marks: [Mark]) -> Bool {
  every i in 0..marks.size {
    every j in 0..i {
      marks[i].year != marks[j].year or marks[i].pair != marks[j].pair
    }
  }
}
