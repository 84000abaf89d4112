// What the screen shows, and what each key does.
import extra/term_ui as ui
import ./county { County }

// This runs again after every key or timer, so change the state only inside a handler.
pub fn show(land: County) {
  ui.label("{land.population().with_commas()} residents")
  if ui.is_pressed(:char('q'), help: "quit") { ui.quit() }
  ui.key_help()
}
