// The dialog in which the scribe decides a meeting, or changes a rule.
import widgets/toasts
import ../drafts { Draft }
import ../editing { Problem }
import ../house { NoSuchSeason, SharesDay }
import ../phrases
import ../planner
import ../preview { preview }
import ../rules { Rule }
import ./days_fields { DaysEntry, DaysFields }
import ./parts { FormDialog }
import ./ruling_fields { RulingEntry, RulingFields }

pub view RuleDialog(draft: Draft) {
  var entry = draft.original.map(rule => RulingEntry(rule.ruling)) else RulingEntry {}
  var days_entry = DaysEntry(draft.days)
  var is_for_one_year = draft.only_in is not none

  live year = draft.only_in else planner.year
  live rule: Rule? = entered() catch _ { none }

  fn entered() -> Rule {
    Rule {
      pair: draft.pair,
      days: @days_entry.days(),
      ruling: @entry.ruling(),
      only_in: if @is_for_one_year { @year } else { none },
    }
  }

  fn save() {
    written = entered()
    former = draft.original
    editing.finish(house => house.revise_rule(former, written)) catch refusal {
      fail match refusal {
        Problem(outdated) => outdated
        NoSuchSeason(_) => Problem("One of these seasons has been removed in another tab.")
        SharesDay(tie) => Problem(
          "This shares a day with the rule for {phrases.scope(tie.other)}. Choose other days, or change that rule."
        )
      }
    }
  }

  fn remove() {
    removed = draft.original else return
    editing.finish(house => house.remove_rule(removed))
    toasts.show("The rule is removed.")
  }

  <FormDialog
    title={phrases.title(planner.records, draft.pair, days: draft.original?.days else :any_day)}
    save={() => save()}
    can_remove={draft.original is not none}
    remove={() => remove()}
  >
    <DaysFields entry={edit @days_entry}/>
    <RulingFields pair={draft.pair} entry={edit @entry}/>
    <label><input type="checkbox" checked={edit @is_for_one_year}/>"In {@year} only"</label>
    if @rule is some(rule)
        and preview(planner.records, draft.original, rule, @year) is some(shown) {
      <div class="preview" role="status">
        for i, line in shown.lines key i { <p>{line}</p> }
        for i, warning in shown.warnings key i { <p class="urgent">{warning}</p> }
      </div>
    }
  </FormDialog>
}
