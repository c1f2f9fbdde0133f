// Feast seasons, and the days that they take in a year before any rule has moved them.
import json { Json }
import ./calendar { Calendar, Month, Year, longest_month }
import ./days { Day, Span }

// Within these distances a movable season stays in its Pascha's own year, however early or late
// that Pascha is.
pub const max_days_before = 80
pub const max_days_after = 230

// A longer season would run into its own next year.
pub const max_length = 365

pub type SeasonId = Int
pub type Length = Int where 1 <= it <= max_length, "Give a number of days from 1 to 365."

// A distance from Pascha in days, which is negative before it.
pub type Offset = Int where -max_days_before <= it <= max_days_after

pub type Cycle = fixed | movable
pub Cycle is Json

pub fn Cycle.other(self) -> Cycle {
  if self == :fixed { :movable } else { :fixed }
}

// What a season's first day is tied to.
pub type Anchor = date(month: Month, day: Int) | pascha(offset: Offset)

pub fn Anchor.cycle(self) -> Cycle {
  match self {
    :date(_, _) => :fixed
    :pascha(_) => :movable
  }
}

pub fn Anchor.has_room_for(self, length: Length) -> Bool {
  match self {
    :date(month, day) => 1 <= day <= longest_month(month)
    :pascha(offset) => offset + length - 1 <= max_days_after
  }
}

// A feast of one day is a season of length 1. Nobody copies during a season of rest.
pub data Season {
  key id: SeasonId,
  name: Text,
  anchor: Anchor,
  length: Length = 1,
  is_rest: Bool = false,
} where anchor.has_room_for(length)

pub Season is Json

pub fn Season.cycle(self) -> Cycle { @anchor.cycle() }

// A number by which the seasons of one cycle can be put in order.
pub fn Season.place_in_cycle(self) -> Int {
  match @anchor {
    :date(month, day) => month * 31 + day
    :pascha(offset) => offset
  }
}

// How the two cycles lie against each other in one year.
pub data Alignment { calendar: Calendar, year: Year, pascha: Day }

pub fn Season.starting_on(self, first: Day) -> Span { Span { first, last: first + @length - 1 } }

// A fixed season may run over New Year, so its days are given for the years on either side too.
pub fn Season.proper_spans(self, alignment: Alignment) -> List<Span> {
  match @anchor {
    :pascha(offset) => [@starting_on(alignment.pascha + offset)]
    :date(month, day) => [-1, 0, 1].map(step => {
      @starting_on(alignment.calendar.day_of(alignment.year + step, month, day))
    })
  }
}

// The days of the year on which a season of this cycle can be drawn.
pub fn Alignment.extent(self, cycle: Cycle) -> Span {
  match cycle {
    :fixed => @calendar.year_span(@year)
    :movable => Span.between(@pascha - max_days_before, @pascha + max_days_after)
  }
}
