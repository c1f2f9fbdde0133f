// What the season dialog starts from, and what it saves.
import ./days { Span }
import ./house { House }
import ./seasons { Alignment, Anchor, Cycle, Length, Offset, Season, SeasonId }

// A new season has no id until it's saved, since another tab may add one meanwhile.
pub data SeasonDraft {
  id: SeasonId? = none,
  name: Text = "",
  anchor: Anchor,
  length: Length,
  is_rest: Bool = false,
} where anchor.has_room_for(length)

pub fn SeasonDraft.new(season: Season) -> SeasonDraft {
  SeasonDraft {
    id: season.id,
    name: season.name,
    anchor: season.anchor,
    length: season.length,
    is_rest: season.is_rest,
  }
}

// Returns a new season that takes just these days in this year.
pub fn draft_over(span: Span, cycle: Cycle, alignment: Alignment) -> SeasonDraft? {
  date = alignment.calendar.date_of(span.first)
  anchor: Anchor = match cycle {
    :fixed => :date(date.month, date.day)
    :movable => :pascha(try Offset.of(span.first - alignment.pascha))
  }

  length = try Length.of(span.length())
  if anchor.has_room_for(length) { SeasonDraft { anchor, length } } else { none }
}

pub fn SeasonDraft.season_in(self, house: House) -> Season {
  id = @id else house.unused_id()
  Season { id, name: @name, anchor: @anchor, length: @length, is_rest: @is_rest }
}

test "a season that's opened and saved is unchanged" (season: Season) {
  expect SeasonDraft(season).season_in(House([season])) == season
}
