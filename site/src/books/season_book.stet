// The seasons of both cycles.
import fields
import extra/data_table { column }
import ../days { Span }
import ../editing
import ../planner
import ../row_button { RowButton }
import ../season_drafts { SeasonDraft, draft_over }
import ../seasons { Cycle, Season }
import ../words

pub data SeasonRow { index: Int, name: Text, length: Text }
pub SeasonRow is fields.Fields

pub view SeasonBook() {
  <div class="agenda">
    <CycleTable cycle={:fixed} title="Fixed seasons"/>
    <CycleTable cycle={:movable} title="Movable seasons"/>
  </div>
}

view CycleTable(cycle: Cycle, title: Str) {
  live seasons = planner.records.seasons_of(cycle)
  live rows = List.filled_by(@seasons.size, index => {
    SeasonRow { index, name: @seasons[index].name, length: length_of(@seasons[index]) }
  })

  // The seasons are in order of date, so sorting by the index sorts by when they begin.
  live columns = [
    column("name", "Season"),
    column("index", "Begins", width: if cycle == :fixed { 150 } else { 200 }),
    column("length", "Lasts", sortable: false),
    data_table.actions_column("Actions", width: 100),
  ]
  live table = data_table.table(@rows, row => "{row.index}", @columns, is_paged: false)

  <section class={cycle.name}>
    <header>
      <h2 class="name">{title}</h2>
      <button on.click={add_season(cycle)}>"Add a {cycle.name} season"</button>
    </header>
    <data_table.Table
      class="ledger"
      table={@table}
      label={title}
      empty="There are none yet. Add one, or draw it on the chart."
    >
      view cell(row, field) {
        season = @seasons.get(row.index) else return
        match field {
          "index" => "{beginning_of(season)}"
          "actions" => <RowButton
            label="Change"
            subject={row.name}
            on.press={editing.open(:season(SeasonDraft(season)))}
          />
          else => "{@table.cell_text(row, field)}"
        }
      }
    </data_table.Table>
  </section>
}

fn beginning_of(season: Season) -> Text {
  match season.anchor {
    :date(month, day) => "{day} {words.month_name(month)}"
    :pascha(offset) => words.from_pascha(offset)
  }
}

fn length_of(season: Season) -> Text {
  words.day_count(season.length) + if season.is_rest { ", no copying" } else { "" }
}

fn add_season(cycle: Cycle) {
  alignment = planner.records.alignment(planner.year)
  draft = draft_over(Span.of_day(alignment.pascha), cycle, alignment)
    else panic("Pascha is in both cycles")
  editing.open(:season(draft))
}
