// Connects the app to the terminal's keys, clock and screen.
import extra/term_ui as ui
import extra/tui { Frame }
import ./app { App }
import ./floor_view
import ./paint
import ./report_view
import ./water { ticks_per_second }

// This runs again after every key or timer, so it changes the app only inside a handler.
pub fn show(edit app: App) {
  ui.intercept_keys(event => {
    :key(key, :plain) = event else return false
    app.press(key)
    if app.has_quit { ui.quit() }
    true
  })

  if app.screen is :working and ui.every("tick", 1s / ticks_per_second) { app.tick() }
  ui.canvas((edit frame) => draw(edit frame, app))
}

fn draw(edit frame: Frame, app: App) {
  var page = Frame.new((paint.columns, paint.rows))
  match app.screen {
    :working => floor_view.draw(edit page, app.shift, app.selected)
    :report(chosen) => report_view.draw(edit page, app.number, app.shift, chosen)
  }

  frame.put_frame(
    max(frame.columns - page.columns, 0) / 2,
    max(frame.rows - page.rows, 0) / 2,
    page,
  )
  paint.fill_background(edit frame, paint.night)
}
