// The dialog in which the scribe decides a meeting, or changes a rule.
import widgets/toasts
import ../calendar { Year }
import ../editing { Problem }
import ../house { House, NoSuchSeason, SharesDay }
import ../phrases
import ../plan { plan_year }
import ../planner
import ../rules { Pair, Rule }
import ../words { Dates }
import ./days_fields { DaysEntry, DaysFields }
import ./parts { Buttons, FormDialog }
import ./ruling_fields { RulingEntry, RulingFields }

pub view RuleDialog(pair: Pair, original: Rule?) {
  var entry = original.map(rule => RulingEntry(rule.ruling)) else RulingEntry {}
  var days_entry = DaysEntry(original?.days else :any_day)
  var is_for_one_year = original?.only_in is not none
  var problem: Text? = none

  live year = original?.only_in else planner.year
  live rule: Rule? = entered() catch _ { none }

  fn entered() -> Rule {
    Rule {
      pair,
      days: @days_entry.days(),
      ruling: @entry.ruling(),
      only_in: if @is_for_one_year { @year } else { none },
    }
  }

  fn save() {
    written = entered()
    former = original
    editing.finish(house => house.revise_rule(former, written)) catch refusal {
      fail match refusal {
        Problem(outdated) => outdated
        NoSuchSeason(_) => Problem("One of these seasons has been removed in another tab.")
        SharesDay(tie) => Problem(
          "This shares a day with the rule for {phrases.scope(tie.other)}. Choose other days, or change that rule."
        )
      }
    }
  }

  fn remove() {
    removed = original else return
    editing.finish(house => house.remove_rule(removed))
    toasts.show("The rule is removed.")
  }

  <FormDialog
    title={phrases.title(planner.records, pair, days: original?.days else :any_day)}
    on.save={save() catch found { @problem = found.message }}
  >
    <DaysFields entry={edit @days_entry}/>
    <RulingFields pair={pair} entry={edit @entry}/>
    <label><input type="checkbox" checked={edit @is_for_one_year}/>"In {@year} only"</label>
    if @rule is some(rule) {
      <div class="preview" role="status">
        <p>{preview(planner.records, original, rule, @year)}</p>
        if planner.records.rules.any(other => other.has_scope_of(rule) and other != original) {
          <p>"This replaces another rule of the house for these two seasons."</p>
        }
      </div>
    }
    <Buttons
      problem={@problem}
      can_remove={original is not none}
      on.remove={remove() catch found { @problem = found.message }}
    />
  </FormDialog>
}

// Says what would come of the meeting if the rule were saved.
fn preview(take trial: House, original: Rule?, rule: Rule, year: Year) -> Text {
  trial.revise_rule(original, rule) catch _ { return "" }
  dates = Dates { calendar: trial.calendar, year }
  found = plan_year(trial, year).meetings.filter(meeting => meeting.pair == rule.pair)
  if found.is_empty() { return "They don’t meet in {year}." }
  "In {year}: {found.map(meeting => phrases.outcome(trial, meeting, dates)).join(" ")}"
}
