// All of the house's rules.
import fields
import extra/data_table { column }
import ../booklets { booklet_of }
import ../drafts { Draft }
import ../editing
import ../outlook
import ../phrases
import ../planner
import ../row_button { RowButton }
import ../rules { Pair }
import ./pairs { PairPicker, YearLink }

pub data RuleRow { index: Int, meeting: Text, ruling: Text, years: Text, next: Int? }
pub RuleRow is fields.Fields

pub view RuleBook() {
  live next =
    outlook.next_meetings(planner.records, planner.today, planner.records.rules.map(booklet_of))
  live rows = List.filled_by(planner.records.rules.size, index => {
    rule = planner.records.rules[index]
    RuleRow {
      index,
      meeting: phrases.title(planner.records, rule.pair, days: rule.days),
      ruling: phrases.ruling(planner.records, rule),
      years: rule.only_in.map(year => "{year} only") else "Every year",
      next: @next.get(booklet_of(rule)),
    }
  })

  live columns = [
    column("meeting", "Meeting"),
    column("ruling", "Rule"),
    column("years", "Holds", width: 130),
    column("next", "Next meeting", width: 160),
    data_table.actions_column("Actions", width: 100),
  ]
  live table = data_table.table(
    @rows,
    row => "{row.index}",
    @columns,
    default_sort: "meeting",
    is_paged: false,
  )

  <section>
    <header>
      <h2>"The rules of the house"</h2>
      <PairPicker button="Write a rule" on.pick={write_rule(value)}/>
    </header>
    <data_table.Table
      class="ledger"
      table={@table}
      label="Rules"
      empty="There are no rules yet, so every meeting is left for you to decide."
    >
      view cell(row, field) {
        match field {
          "next" => <YearLink year={row.next}/>
          "actions" => <RowButton
            label="Change"
            subject="{row.meeting}, {row.years}"
            on.press={change_rule(row.index)}
          />
          else => "{@table.cell_text(row, field)}"
        }
      }
    </data_table.Table>
  </section>
}

fn write_rule(pair: Pair) {
  standing = planner.records.rules.first_where(
    rule => rule.pair == pair and rule.days == :any_day and rule.only_in is none
  )
  editing.open(:rule(Draft(pair, standing)))
}

fn change_rule(index: Int) {
  rule = planner.records.rules[index]
  editing.open(:rule(Draft(rule.pair, rule)))
}
