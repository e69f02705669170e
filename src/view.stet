// The whole screen, and the keys that work everywhere.
import extra/term_ui as ui
import ./app { App, Tab }
import ./screens/gaps
import ./screens/pages
import ./screens/weekly
import ./screens/words
import ./screens/write
import ./styles

// This runs several times for each key or timer. So a change to the state has to be in a handler,
// such as `if ui.is_pressed(…)`, or be safe to repeat, as recording the list on Gaps is.
pub fn show(edit app: App) {
  ui.intercept_keys(event => {
    app.notice_key()
    match event {
      :key(:tab, :plain) => app.open(neighbor(app.tab(), 1))
      :key(:tab, :shift) => app.open(neighbor(app.tab(), -1))
      :key(:char('q'), :ctrl) => ui.quit()
      else => return false
    }

    true
  })

  tab_bar(app.tab())
  ui.component(app.tab().name, () => match edit app.screen {
    :write(desk) => write.show(edit desk, edit app.diary, app.today)
    :gaps(state) => gaps.show(edit state, edit app.diary, app.today)
    :words(state) => words.show(edit state, edit app.diary, app.today)
    :week(state) => weekly.show(edit state, app.diary, app.today)
    :pages(state) => if pages.show(edit state, app.diary) is some(date) { app.open_page(date) }
  })

  folders = app.kept.names().join(", ")
  if not folders.is_empty() {
    ui.text(
      "diary.json was replaced. That file is kept in your diary's folder, in {folders}.",
      style: styles.open_gap,
    )
  }

  if app.save_problem is some(problem) { ui.text("Not saved: {problem}", style: styles.problem) }
}

fn neighbor(tab: Tab, step: Int) -> Tab { Tab.all[(Int(tab) + step).floor_mod(Tab.all.size)] }

fn tab_bar(current: Tab) {
  ui.row(() => {
    for tab in Tab.all {
      ui.label(
        " {tab.title} ",
        style: if tab == current { styles.current_tab } else { styles.plain },
      )
    }

    ui.label("Tab: next  Ctrl-Q: quit ", style: styles.quiet, align: :right, width: :fill)
  })
}
