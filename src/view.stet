// The whole screen, and the keys that work everywhere.
import extra/term_ui as ui
import ./app { App }
import ./screens/write
import ./styles

// This runs again after every key or timer, so change the state only inside a handler, such as
// `if ui.is_pressed(…)` or `if ui.every(…)`.
pub fn show(edit app: App) {
  write.show(edit app)
  if app.save_problem is some(problem) { ui.text("Not saved: {problem}", style: styles.problem) }
  if ui.is_pressed(:char('q'), mods: :ctrl, help: "quit") { ui.quit() }
  ui.key_help()
}
