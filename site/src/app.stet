// A monastery's year planner, which slides the cycle of Pascha over the fixed feasts.
import widgets/dialog
import widgets/shortcuts
import widgets/toasts
import widgets/tooltips
import ./books/books { Books }
import ./books/shelf
import ./chart/chart { Chart }
import ./dialogs/pascha_dialog { PaschaDialog }
import ./dialogs/rule_dialog { RuleDialog }
import ./dialogs/scribe_dialog { ScribeDialog }
import ./dialogs/season_dialog { SeasonDialog }
import ./editing
import ./house { House }
import ./planner
import ./toolbar { Toolbar }
import ./unreadable { UnreadableWarning }
import ./year_bar { YearBar }

// Nothing on the page takes a booklet off the shelf but the button that says so.
claim never uses House.take_off_shelf except [shelf.take_off]

// No rename is told that the scribe has agreed until he has said so.
claim before House.save_season(_, _, agreed) { agreed.is_empty() or dialog.confirm returned true }

// The books always show the records as they are. A dialog doesn't, so its change has to be checked.
claim never uses planner.change except [Books, editing.finish]

view Page() {
  var keys = shortcuts.Listener()

  <main
    on.keydown={if @keys.press(event, toolbar.commands) is some(command) { toolbar.run(command) }}
  >
    <header class="masthead">
      <hgroup>
        <h1>
          <span class="fixed">"Fixed"</span>" and "<span class="movable">"Movable"</span>" Feasts"
        </h1>
        <p>
          "Where the two cycles meet, and when each chant booklet must be ready. "
          if planner.is_sample {
            <i class="sample-note">"This is a sample house. Start your own under Scriptorium."</i>
          }
        </p>
      </hgroup>
      <Toolbar/>
    </header>
    if planner.is_unreadable { <UnreadableWarning/> }
    <YearBar/>
    <Chart/>
    <Books/>
    <OpenDialog/>
    <dialog.ConfirmDialog/>
    <toasts.ToastList/>
    <tooltips.Tooltips/>
  </main>
}

view OpenDialog() {
  editor = editing.editor else return

  match editor {
    :rule(draft) => <RuleDialog draft={draft}/>
    :season(draft) => <SeasonDialog key={draft.id} draft={draft}/>
    :pascha(year) => <PaschaDialog key={year} year={year}/>
    :scribe(chosen) => <ScribeDialog key={chosen.place} chosen={chosen}/>
  }
}
