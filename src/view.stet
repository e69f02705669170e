// The whole screen, and the keys that work everywhere.
import extra/term_ui as ui
import ./app { App }
import ./dates
import ./screens/write

// This runs again after every key or timer, so change the state only inside a handler, such as
// `if ui.is_pressed(…)` or `if ui.every(…)`.
pub fn show(edit app: App) {
  write.show(dates.in_full(app.today), edit app.desk)
  if ui.is_pressed(:char('q'), mods: :ctrl, help: "quit") { ui.quit() }
  ui.key_help()
}
