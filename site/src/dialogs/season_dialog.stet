// The dialog in which a season is named, dated or removed.
import unicode
import widgets/dialog
import widgets/toasts
import ../booklets { Booklet }
import ../editing { Problem }
import ../house { NameTaken, NoSuchSeason, TakesBooklets }
import ../names { is_blank_name }
import ../phrases
import ../planner
import ../seasons { Anchor, Length, Season }
import ./parts { DateEntry, DateFields, FormDialog, OffsetEntry, OffsetFields }

// A season stays in the cycle that it was drawn in, since its rules and booklets depend on that.
pub view SeasonDialog(season: Season, is_new: Bool) {
  var name: Text = season.name
  var date = if season.anchor is :date(month, day) {
    DateEntry { month, day }
  } else {
    DateEntry {}
  }

  var from_pascha = OffsetEntry(if season.anchor is :pascha(offset) { offset } else { 0 })
  var length: Length? = season.length
  var is_rest = season.is_rest

  fn entered() -> Season {
    trimmed = unicode.trim(@name)
    if is_blank_name(trimmed) { fail Problem("Give the season a name.") }

    days = @length else fail Problem("Say how many days it lasts.")
    anchor: Anchor = match season.cycle() {
      :fixed => :date(@date.month, @date.checked_day())
      :movable => :pascha(@from_pascha.offset())
    }

    if not anchor.has_room_for(days) { fail Problem(parts.offset_limits) }

    Season { id: season.id, name: trimmed, anchor, length: days, is_rest: @is_rest }
  }

  <FormDialog
    title={if is_new { "A new {season.cycle().name} season" } else { season.name }}
    save={() => await save(entered(), is_new)}
    can_remove={not is_new}
    remove={() => remove(season)}
  >
    <label>"Name"<input autofocus autocomplete="off" value={edit @name}/></label>
    <div class="fields">
      match season.cycle() {
        :fixed => <DateFields entry={edit @date}/>
        :movable => <OffsetFields entry={edit @from_pascha}/>
      }
      <label>"Length in days"<input inputmode="numeric" required value={edit @length}/></label>
    </div>
    <label><input type="checkbox" checked={edit @is_rest}/>"Nobody copies on these days"</label>
  </FormDialog>
}

fn save(season: Season, is_new: Bool) {
  write(season, is_new, []) catch TakesBooklets(taken) {
    if not await is_same_feast(season, taken.booklets) { return }

    write(season, is_new, taken.booklets) catch TakesBooklets(_) {
      fail Problem("Another tab has changed those booklets. Save again to see them.")
    }
  }
}

fn write(season: Season, is_new: Bool, agreed: [Booklet]) {
  editing.finish(house => {
    // A new season's id is chosen only now, since another tab may have added one meanwhile.
    id = if is_new { house.unused_id() } else { season.id }
    house.save_season(Season { ..season, id }, agreed: agreed)
  }) catch refusal {
    match refusal {
      Problem(outdated) => fail outdated
      TakesBooklets(taken) => fail taken
      NameTaken(_) => fail Problem("Another season already has that name.")
      NoSuchSeason(_) => panic("the id is unused, or still this season's")
    }
  }
}

fn is_same_feast(season: Season, booklets: [Booklet]) -> Bool {
  removed = planner.records.name_of(booklets[0].pair().id_in(season.cycle()))
  titles = booklets.map(booklet => {
    state = if planner.records.made.has(booklet) { "made" } else { "begun" }
    "“{phrases.booklet_title(planner.records, booklet)}” ({state})"
  })

  await dialog.confirm(
    "Is this the same feast as the removed {removed}?",
    detail: "If so, it takes that feast’s booklets for good, even if it’s renamed again: {titles.join(", ")}.",
    accept: "Yes, it’s the same",
    decline: "No",
    is_destructive: true,
  )
}

fn remove(season: Season) {
  editing.finish(house => house.remove_season(season.id))
  toasts.show("{season.name} is removed, with its rules. Its booklets stay on the shelf.")
}
