// All that the scribe records, and what must stay true of it. The changes are in the parts.
import json { Json }
import ./begun { Mark, have_own_jobs }
import ./booklets { Booklet }
import ./calendar { Calendar, Year }
import ./heirs { are_marks_handed_on, is_booklet_of, is_handed_on, with_heir }
import ./names { is_same_name }
import ./needs { RehearsalDays }
import ./paschalion { Paschalion }
import ./rules { Pair, Rule, have_own_scopes }
import ./seasons { Alignment, Cycle, Season, SeasonId }
import ./terms { is_mark_of }

part house/seasons, house/rules, house/booklets, house/scribes

pub type House {
  pub calendar: Calendar = :revised,
  pub paschalion: Paschalion = Paschalion(),
  pub readonly seasons: List<Season>,

  // Seasons that have been removed are remembered, since their booklets stay on the shelf.
  pub readonly retired: List<Season> = [],
  pub readonly rules: List<Rule> = [],
  pub readonly made: List<Booklet> = [],

  // The newest mark is first.
  pub readonly begun: List<Mark> = [],
  pub readonly scribes: List<Text>,
  pub rehearsal_days: RehearsalDays = 7,
}
  // Saved records are refused unless these hold, so a change that broke one would lose the shelf.
  claim have_own_ids(@seasons) and have_own_ids(@retired)
  claim have_own_scopes(@rules)
  claim every rule in @rules { is_among(rule.pair, @seasons) }
  claim every booklet in @made { is_known(booklet.pair(), @seasons, @retired) }

  // allow(slow-guard): a house has a few hundred seasons at most.
  claim every kept in @seasons {
    every removed in @retired { kept.id != removed.id }
  }

  // allow(slow-guard): each booklet is copied by hand, so there are never many.
  claim every i in 0..@made.size {
    every j in 0..i { @made[i] != @made[j] }
  }

  claim have_own_jobs(@begun)

  // A booklet that has been made has no mark.
  // allow(slow-guard): there are few marks, since they go when their booklet is made.
  claim every mark in @begun {
    is_known(mark.pair, @seasons, @retired) and not @made.has(mark.booklet())
  }

  // These cover any method that's added later, and no other module can write the shelf.
  claim every pub method except [mark_made, take_off_shelf, save_season] { @made == old @made }
  claim every pub method except [take_off_shelf] {
    keeps_booklets(old @made, @made, old @retired, @seasons)
  }

  claim every pub method except [
    mark_begun,
    mark_not_begun,
    mark_made,
    save_season,
    add_scribe,
    rename_scribe,
  ] { @begun == old @begun }

  // A booklet is found by its seasons' names, so nothing else may rename or forget one.
  claim every pub method except [save_season, remove_season] {
    @seasons == old @seasons and @retired == old @retired
  }

pub House is Json

// These refusals come from more than one part.
pub data NameTaken {}
pub data NoSuchSeason {}

fn have_own_ids(seasons: [Season]) -> Bool {
  every i in 0..seasons.size {
    every j in 0..i { seasons[i].id != seasons[j].id }
  }
}

fn has_season(seasons: [Season], id: SeasonId, cycle: Cycle) -> Bool {
  seasons.any(season => season.id == id and season.cycle() == cycle)
}

fn is_among(pair: Pair, seasons: [Season]) -> Bool {
  has_season(seasons, pair.fixed, :fixed) and has_season(seasons, pair.movable, :movable)
}

fn is_known(pair: Pair, kept: [Season], retired: [Season]) -> Bool {
  (has_season(kept, pair.fixed, :fixed) or has_season(retired, pair.fixed, :fixed))
    and (has_season(kept, pair.movable, :movable) or has_season(retired, pair.movable, :movable))
}

// Each booklet is still on the shelf, for the same two feasts and the same days.
spec fn keeps_booklets(
  before: [Booklet],
  after: [Booklet],
  removed: [Season],
  drawn: [Season],
) -> Bool {
  every earlier in before {
    any kept in after {
      is_same_feast(earlier.fixed, kept.fixed, removed, drawn)
        and is_same_feast(earlier.movable, kept.movable, removed, drawn)
        and earlier.days == kept.days
    }
  }
}

// A feast keeps its id, unless it was removed and has been drawn again.
spec fn is_same_feast(was: SeasonId, now: SeasonId, removed: [Season], drawn: [Season]) -> Bool {
  was == now or any former in removed {
    any heir in drawn {
      former.id == was and heir.id == now and is_namesake(former, heir)
    }
  }
}

spec fn is_namesake(one: Season, other: Season) -> Bool {
  (one.anchor is :pascha(_)) == (other.anchor is :pascha(_)) and is_same_name(one.name, other.name)
}

// A new house has nothing on its shelf.
pub fn House.new(
  take seasons: List<Season>,
  take rules: List<Rule> = [],
  take scribes: List<Text> = [],
) -> House {
  require have_own_ids(seasons) and have_own_scopes(rules)
  require every rule in rules { is_among(rule.pair, seasons) }

  House { seasons, rules, scribes }
}

pub fn House.alignment(self, year: Year) -> Alignment {
  Alignment { calendar: @calendar, year, pascha: @paschalion.pascha(year) }
}

pub fn House.seasons_of(self, cycle: Cycle) -> List<Season> {
  @seasons.filter(season => season.cycle() == cycle).sorted_by(season => season.place_in_cycle())
}

// Finds a season, even one that has been removed.
pub fn House.season(self, id: SeasonId) -> Season? {
  if @seasons.first_where(season => season.id == id) is some(kept) { return kept }
  @retired.first_where(season => season.id == id)
}

pub fn House.name_of(self, id: SeasonId) -> Text { @season(id)?.name else "A removed season" }

// Reads a saved house. It may have been edited by hand, so the reader tests the type's claims.
pub fn from_json(text: Str) -> House? { json.try_decode<House>(text) }
