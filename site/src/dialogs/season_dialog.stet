// The dialog in which a season is named, dated or removed.
import unicode
import widgets/dialog
import widgets/toasts
import ../booklets { Booklet }
import ../editing { Problem }
import ../house { NameTaken, NoSuchSeason, TakesBooklets }
import ../names { is_blank_name }
import ../phrases
import ../planner
import ../season_drafts { SeasonDraft }
import ../seasons { Anchor, Cycle, Length }
import ./parts { DateEntry, DateFields, FormDialog, OffsetEntry, OffsetFields }

// A season stays in the cycle that it was drawn in, since its rules and booklets depend on that.
pub view SeasonDialog(draft: SeasonDraft) {
  var name: Text = draft.name
  var date = if draft.anchor is :date(month, day) { DateEntry { month, day } } else { DateEntry {} }
  var from_pascha = OffsetEntry(if draft.anchor is :pascha(offset) { offset } else { 0 })
  var length: Length? = draft.length
  var is_rest = draft.is_rest

  live cycle = draft.anchor.cycle()

  fn entered() -> SeasonDraft {
    trimmed = unicode.trim(@name)
    if is_blank_name(trimmed) { fail Problem("Give the season a name.") }

    days = @length else fail Problem("Say how many days it lasts.")
    anchor: Anchor = match @cycle {
      :fixed => :date(@date.month, @date.checked_day())
      :movable => :pascha(@from_pascha.offset())
    }

    if not anchor.has_room_for(days) { fail Problem(parts.offset_limits) }

    SeasonDraft { id: draft.id, name: trimmed, anchor, length: days, is_rest: @is_rest }
  }

  <FormDialog
    title={if draft.id is none { "A new {@cycle.name} season" } else { draft.name }}
    save={() => await save(entered())}
    can_remove={draft.id is not none}
    remove={() => remove(draft)}
  >
    <label>"Name"<input autofocus autocomplete="off" value={edit @name}/></label>
    <div class="fields">
      match @cycle {
        :fixed => <DateFields entry={edit @date}/>
        :movable => <OffsetFields entry={edit @from_pascha}/>
      }
      <label>"Length in days"<input inputmode="numeric" required value={edit @length}/></label>
    </div>
    <label><input type="checkbox" checked={edit @is_rest}/>"Nobody copies on these days"</label>
  </FormDialog>
}

fn save(draft: SeasonDraft) {
  write(draft, []) catch TakesBooklets(taken) {
    if not await is_same_feast(draft.anchor.cycle(), taken.booklets) { return }

    write(draft, taken.booklets) catch TakesBooklets(_) {
      fail Problem("Another tab has changed those booklets. Save again to see them.")
    }
  }
}

fn write(draft: SeasonDraft, agreed: [Booklet]) {
  editing.finish(house => house.save_season(draft.season_in(house), agreed: agreed)) catch refusal {
    match refusal {
      Problem(outdated) => fail outdated
      TakesBooklets(taken) => fail taken
      NameTaken(_) => fail Problem("Another season already has that name.")
      NoSuchSeason(_) => panic("the id is unused, or still this season's")
    }
  }
}

fn is_same_feast(cycle: Cycle, booklets: [Booklet]) -> Bool {
  removed = planner.records.name_of(booklets[0].pair().id_in(cycle))
  titles = booklets.map(booklet => {
    state = if planner.records.made.has(booklet) { "made" } else { "begun" }
    "“{phrases.booklet_title(planner.records, booklet)}” ({state})"
  })

  await dialog.confirm(
    "Is this the same feast as the removed {removed}?",
    detail: "If so, it takes that feast’s booklets for good, even if it’s renamed again: {titles.join(", ")}.",
    accept: "Yes, it’s the same",
    decline: "No",
    is_destructive: true,
  )
}

fn remove(draft: SeasonDraft) {
  id = draft.id else return
  editing.finish(house => house.remove_season(id))
  toasts.show("{draft.name} is removed, with its rules. Its booklets stay on the shelf.")
}
