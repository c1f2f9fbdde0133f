// How dates and distances are written.
import ./calendar { Calendar, Month }
import ./chosen_days { ChosenDays, Run, Weekdays }
import ./days { Day, Span, Weekday }

const months: List<Text> = [
  "January", "February", "March", "April", "May", "June", "July", "August", "September", "October",
  "November", "December",
]

const weekdays: List<Text> = [
  "Sunday", "Monday", "Tuesday", "Wednesday", "Thursday", "Friday", "Saturday",
]

pub fn month_name(month: Month) -> Text { months[month - 1] }

// The weekdays are listed from Monday, so that Saturday and Sunday stand together.
pub const week: List<Weekday> = [1, 2, 3, 4, 5, 6, 0]

pub fn weekday_name(weekday: Weekday) -> Text { weekdays[weekday] }

pub fn day_count(count: Int) -> Text { count.with_noun("day", "days") }

pub fn from_pascha(offset: Int) -> Text {
  if offset == 0 { return "Pascha itself" }
  "{day_count(offset.abs())} {if offset < 0 { "before" } else { "after" }} Pascha"
}

pub fn chosen_days(chosen: ChosenDays) -> Text {
  match chosen {
    :any_day => "any day"
    :weekdays(is_chosen) => some_weekdays(is_chosen)
    :from_pascha(run) => run_from_pascha(run)
  }
}

fn some_weekdays(is_chosen: Weekdays) -> Text {
  names = week.filter(weekday => is_chosen[weekday]).map(weekday => weekday_name(weekday))
  last = names[names.size - 1]
  if names.size == 1 { return last }

  start = week.find_where(weekday => is_chosen[weekday]) else panic("at least one is chosen")
  is_unbroken = week[start..start + names.size].all(weekday => is_chosen[weekday])
  if is_unbroken and names.size > 3 { return "{names[0]} to {last}" }
  "{names[..names.size - 1].join(", ")} or {last}"
}

fn run_from_pascha(run: Run) -> Text {
  end = from_pascha(run.last)
  if run.first == run.last { return end }
  if run.last == -1 { return "{day_count(-run.first)} to {end}" }
  if run.last < 0 or run.first > 0 { return "{run.first.abs()} to {end}" }
  "{from_pascha(run.first)} to {end}"
}

// Writes dates by one calendar, and leaves out the year that's understood.
pub data Dates { calendar: Calendar, year: Int }

pub fn Dates.date(self, day: Day) -> Text {
  date = @calendar.date_of(day)
  text = "{date.day} {month_name(date.month)}"
  if date.year == @year { text } else { "{text} {date.year}" }
}

pub fn Dates.with_weekday(self, day: Day) -> Text {
  "{weekday_name(days.weekday(day))} {@date(day)}"
}

pub fn Dates.span(self, span: Span) -> Text {
  if span.length() == 1 { return @with_weekday(span.first) }

  (first, last) = (@calendar.date_of(span.first), @calendar.date_of(span.last))
  if (first.year, first.month) == (last.year, last.month) {
    return "{first.day}–{@date(span.last)}"
  }

  "{@date(span.first)} – {@date(span.last)}"
}

test "a span names each month and year only where it has to" {
  dates = Dates { calendar: :revised, year: 1970 }
  expect dates.span(Span.between(0, 0)) == "Thursday 1 January"
  expect dates.span(Span.between(0, 30)) == "1–31 January"
  expect dates.span(Span.between(-1, 31)) == "31 December 1969 – 1 February"
}
