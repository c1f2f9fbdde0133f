// The frame and the fields that the dialogs share.
import widgets/dialog
import ../calendar { Month }
import ../editing { Problem }
import ../seasons { Offset }
import ../words { month_name }

// If `save` or `remove` fails, the dialog stays open and shows the problem. A click outside doesn't
// close it, since that would lose a form that's half filled.
pub view FormDialog(
  title: Str,
  save: later fn() fails Problem,
  can_remove: Bool = false,
  remove: later fn() fails Problem = do_nothing,
  children: view(),
) {
  var problem: Text? = none

  fn attempt(work: fn() fails Problem) {
    await work() catch found { @problem = found.message }
  }

  <dialog.AlertDialog class="editor" aria-label={title} on.close={editing.close()}>
    <form on.submit={await attempt(save)}>
      <h2>{title}</h2>
      children()
      if @problem is some(message) { <p class="alert danger" role="alert">{message}</p> }
      <footer>
        if can_remove {
          <button type="button" class="ghost remove" on.click={await attempt(remove)}>
            "Remove"
          </button>
        }
        <button type="button" on.click={editing.close()}>"Cancel"</button>
        <button class="primary">"Save"</button>
      </footer>
    </form>
  </dialog.AlertDialog>
}

fn do_nothing() {}

pub type Side = before | after
pub type Distance = Int where 0 <= it <= 999, "Give a number of days, with no sign."

// A distance from Pascha, as it's typed.
pub data OffsetEntry { days: Distance?, side: Side }

pub fn OffsetEntry.new(offset: Offset) -> OffsetEntry {
  OffsetEntry { days: offset.abs(), side: if offset < 0 { :before } else { :after } }
}

pub fn OffsetEntry.offset(self) -> Offset {
  count: Int = @days else fail Problem("Say how many days from Pascha.")
  Offset.of(if @side == :before { -count } else { count }) else fail Problem(offset_limits)
}

pub const offset_limits: Text = "The movable cycle runs from {seasons.max_days_before} days before Pascha to {seasons.max_days_after} days after it."

pub view OffsetFields(
  edit entry: OffsetEntry,
  label: Str = "Days from Pascha",
  side_label: Str = "Counted",
) {
  <label>{label}<input inputmode="numeric" required value={edit @entry.days}/></label>
  <label>
    {side_label}
    <select value={edit @entry.side}>
      for side in Side.all { <option value={side.name}>"{side.name} Pascha"</option> }
    </select>
  </label>
}

// A day of the house's calendar, as it's typed. A browser's date field only knows the civil one.
pub data DateEntry { month: Month = 1, day: Int? = 1 }

pub fn DateEntry.checked_day(self) -> Int {
  number = @day else fail Problem("Give the day of the month.")
  if not (1 <= number <= calendar.longest_month(@month)) {
    fail Problem("{month_name(@month)} has no day {number}.")
  }

  number
}

pub view DateFields(edit entry: DateEntry) {
  <label>"Day"<input inputmode="numeric" required value={edit @entry.day}/></label>
  <label>
    "Month"
    <select value={edit @entry.month}>
      for month in 1..=12 { <option value="{month}">{month_name(month)}</option> }
    </select>
  </label>
}
