// The dialog in which a scribe is renamed.
import unicode
import ../begun { Mark }
import ../editing { Problem }
import ../house { HasMark, House, NameTaken }
import ../names { is_blank_name }
import ../phrases
import ../planner
import ./parts { Buttons, FormDialog }

pub view ScribeDialog(name: Str, place: Size) {
  var typed: Text = name
  var problem: Text? = none
  var has_gone = false

  // Once he's gone he stays gone, even if another tab then gives his name to someone else.
  task notice_him_gone {
    run while not planner.records.scribes.has(name)

    @has_gone = true
  }

  fn save() {
    if @has_gone { fail gone(name) }
    rename(name, place, unicode.trim(@typed))
  }

  <FormDialog title="Rename {name}" on.save={save() catch found { @problem = found.message }}>
    <label>"Name"<input autofocus autocomplete="off" value={edit @typed}/></label>
    <Buttons problem={@problem} can_remove={false}/>
  </FormDialog>
}

fn rename(former: Str, place: Size, name: Str) {
  if is_blank_name(name) { fail Problem("Give the scribe a name.") }
  if name == former {
    editing.close()
    return
  }

  editing.finish(house => {
    // He has moved up the list if another tab has removed someone above him.
    so_far = house.scribes[..min(place + 1, house.scribes.size)]
    now_at = so_far.find_last_where(other => other == former) else fail gone(former)
    house.rename_scribe(now_at, name) catch refusal {
      fail match refusal {
        NameTaken(_) => Problem(phrases.scribe_name_taken)
        HasMark(found) => still_marked(house, found.mark)
      }
    }
  })
}

fn gone(name: Str) -> Problem {
  Problem("{name} has been removed or renamed in another tab. Cancel, and look at the list again.")
}

fn still_marked(records: House, mark: Mark) -> Problem {
  title = phrases.booklet_title(records, mark.booklet())
  Problem(
    "{mark.scribe} was removed, but “{title}” is still marked as begun by him in {mark.year}. Choose another name, or take that mark off."
  )
}
