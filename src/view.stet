// What the screen shows, and what each key does.
import extra/term_ui as ui

pub fn show() {
  ui.label("HOT WATER ON ITS WAY")
  if ui.is_pressed(:char('q')) { ui.quit() }
}
