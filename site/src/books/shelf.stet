// The booklets that have been made.
import fields
import extra/data_table { column }
import widgets/toasts
import ../booklets { Booklet }
import ../dialogs/days_fields { DaysEntry, DaysFields }
import ../outlook
import ../phrases
import ../planner
import ../row_button { RowButton }
import ../rules { Pair }
import ./pairs { PairPicker, YearLink }

pub data BookletRow { index: Int, title: Text, next: Int? }
pub BookletRow is fields.Fields

pub view Shelf() {
  live next = outlook.next_meetings(planner.records, planner.today, planner.records.made)
  live rows = List.filled_by(planner.records.made.size, index => {
    booklet = planner.records.made[index]
    BookletRow {
      index,
      title: phrases.booklet_title(planner.records, booklet),
      next: @next.get(booklet),
    }
  })

  live columns = [
    column("title", "Booklet"),
    column("next", "Next meeting", width: 160),
    data_table.actions_column("Actions", width: 100),
  ]
  live table = data_table.table(
    @rows,
    row => "{row.index} {row.title}",
    @columns,
    default_sort: "title",
    is_paged: false,
  )

  <section>
    <header><h2>"Booklets already made"</h2></header>
    <BookletPicker/>
    <data_table.Table
      class="ledger"
      table={@table}
      label="Booklets"
      empty="The shelf is empty. Add any booklets that the house already has."
    >
      view cell(row, field) {
        match field {
          "next" => <YearLink year={row.next}/>
          "actions" => <RowButton
            label="Take off"
            subject={row.title}
            on.press={take_off(planner.records.made[row.index])}
          />
          else => "{row.title}"
        }
      }
    </data_table.Table>
    <p class="note">
      "A booklet on the shelf is never scheduled. Take one off only if it was marked by mistake, or is lost."
    </p>
  </section>
}

view BookletPicker() {
  var entry = DaysEntry {}

  fn put_on_shelf(pair: Pair) {
    days = @entry.days() catch found {
      toasts.show(found.message, kind: :error)
      return
    }

    mark_made(Booklet(pair, days: days))
  }

  <PairPicker button="Put on the shelf" on.pick={put_on_shelf(value)}>
    <DaysFields entry={edit @entry}/>
  </PairPicker>
}

pub fn mark_made(booklet: Booklet) {
  planner.change(house => house.mark_made(booklet)) catch _ {
    toasts.show("One of these seasons is no longer in the records.", kind: :error)
    return
  }

  toasts.show("{phrases.booklet_title(planner.records, booklet)} is on the shelf.", kind: :success)
}

fn take_off(booklet: Booklet) {
  planner.change(house => house.take_off_shelf(booklet))
  toasts.show("{phrases.booklet_title(planner.records, booklet)} is off the shelf.")
}
