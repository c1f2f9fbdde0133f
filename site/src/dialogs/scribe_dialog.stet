// The dialog in which a scribe is renamed.
import unicode
import ../editing { Problem }
import ../house { NameTaken }
import ../planner
import ./parts { Buttons, FormDialog }

pub const name_taken = "The house already has a scribe of that name."

pub view ScribeDialog(name: Str, place: Size) {
  var typed: Text = name
  var problem: Text? = none

  <FormDialog
    title="Rename {name}"
    on.save={rename(name, place, @typed) catch found { @problem = found.message }}
  >
    <label>"Name"<input autofocus autocomplete="off" value={edit @typed}/></label>
    <Buttons problem={@problem} can_remove={false}/>
  </FormDialog>
}

fn rename(former: Str, place: Size, typed: Str) {
  name = unicode.trim(typed)
  if name.is_empty() { fail Problem("Give the scribe a name.") }

  editing.finish(house => {
    now_at = find_again(house.scribes, former, place) else fail gone(former)
    house.rename_scribe(now_at, name)
  }) catch NameTaken(_) {
    fail Problem(name_taken)
  }
}

// Another tab may have moved him up the list by removing others, but never down it. So anyone of
// his name who's further down is another man.
fn find_again(scribes: [Text], name: Str, place: Size) -> Size? {
  scribes[..min(place + 1, scribes.size)].find_last_where(other => other == name)
}

fn gone(name: Str) -> Problem {
  Problem("{name} has been removed or renamed in another tab. Cancel, and look at the list again.")
}
