// How a house's rules and meetings are put into words.
import ./booklets { Booklet }
import ./chosen_days { ChosenDays }
import ./house { House }
import ./meetings { Meeting }
import ./paschalion { reckoned }
import ./rules { Pair, Rule }
import ./words { Dates, day_count }

pub const scribe_name_taken = "The house already has a scribe of that name."

pub fn title(house: House, pair: Pair, days: ChosenDays = :any_day) -> Text {
  "{house.name_of(pair.fixed)} with {house.name_of(pair.movable)}{days_suffix(days)}"
}

// What follows the seasons in the name of a rule or a booklet.
pub fn days_suffix(chosen: ChosenDays) -> Text {
  match chosen {
    :any_day => ""
    :weekdays(_) => ", on {words.chosen_days(chosen)}"
    :from_pascha(_) => ", {words.chosen_days(chosen)}"
  }
}

pub fn booklet_title(house: House, booklet: Booklet) -> Text {
  title(house, booklet.pair(), days: booklet.days)
}

// Names a rule by its days and years, which tell it from its pair's others.
pub fn scope(rule: Rule) -> Text {
  words.chosen_days(rule.days) + (rule.only_in.map(year => ", in {year} only") else "")
}

pub fn ruling(house: House, rule: Rule) -> Text {
  match rule.ruling {
    :combine(days) => "Combine, with a booklet that takes {day_count(days)} to copy"
    :usual_books => "Sing both from the usual books"
    :transfer(mover, destination) => {
      staying = house.name_of(rule.pair.id_in(mover.other()))
      place = match destination {
        :before(gap) => "{day_count(gap)} before {staying}"
        :after(gap) => "{day_count(gap)} after {staying}"
        :pascha(offset) => words.from_pascha(offset)
        :previous(weekday) => "the previous {words.weekday_name(weekday)}"
        :next(weekday) => "the next {words.weekday_name(weekday)}"
      }

      "Transfer {house.name_of(rule.pair.id_in(mover))} to {place}"
    }
  }
}

pub fn outcome(house: House, meeting: Meeting, dates: Dates) -> Text {
  match meeting.outcome {
    :undecided(:no_rule) => "No rule covers this meeting."
    :undecided(:still_meet) => "They still meet after the transfer that their rule calls for."
    :undecided(:over_new_year) => "Its rule would transfer it over New Year."
    :combined(_) if meeting.served_by is not none => "Combined. The booklet is on the shelf."
    :combined(_) => "Combined. There is no booklet yet."
    :usual_books => "Both are sung from the usual books."
    :transferred(season, to) => "{house.name_of(season)} is transferred to {dates.span(to)}."
  }
}

// Says which of the pair's rules a meeting goes by, and which of its booklets serves it.
pub fn grounds(meeting: Meeting) -> Text? {
  rule = "Its rule is for {scope(try meeting.rule)}."
  booklet = meeting.served_by else return rule
  "{rule} The booklet for {words.chosen_days(booklet.days)} serves it."
}

pub fn pascha_source(house: House, dates: Dates) -> Text {
  match house.paschalion.entered(dates.year) {
    none => "Reckoned by the page"
    some(day) if day == reckoned(dates.year) => "Entered by the scribe"
    some(_) => "Entered, though the reckoning gives {dates.date(reckoned(dates.year))}"
  }
}
