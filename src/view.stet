// Connects the app to the terminal's keys, clock and screen.
import colors { ColorSupport }
import extra/term_ui as ui
import extra/tui { Frame }
import ./app { App }
import ./floor_view
import ./paint
import ./report_view
import ./title_view
import ./water { ticks_per_second }

// A shift can end without warning, so a slip mustn't leave its report for this long.
const report_hold = 1s

// This runs again after every key or timer, so it changes the app only inside a handler.
pub fn show(edit app: App, palette: ColorSupport) {
  ui.with_size((columns, rows) => {
    has_room = columns >= paint.columns and rows >= paint.rows
    ui.intercept_keys(event => {
      :key(key, :plain) = event else return false

      // Without room, only the keys for leaving work.
      if has_room or key is :char('q' | 'Q' | 'y' | 'Y') { app.press(key) }
      if app.has_quit { ui.quit() }
      true
    })

    if has_room { show_game(edit app, palette) } else { ask_for_room(edit app) }
  })

  // This timer runs at any size, since one that missed a frame would start again.
  if app.screen is :report(report) and report.is_held and ui.after("hold", report_hold) {
    app.release_report()
  }
}

fn show_game(edit app: App, palette: ColorSupport) {
  if app.screen is :working and ui.every("tick", 1s / ticks_per_second) { app.tick() }
  ui.canvas((edit frame) => draw(edit frame, app, palette))
}

// Nobody can tend showers that they can't see, so the shift waits.
fn ask_for_room(edit app: App) {
  least = "at least {paint.columns} by {paint.rows}"
  if app.screen is :asking_to_quit {
    ui.text("Leave the shift? Press Y to leave, or make the terminal {least}.")
  } else {
    ui.text("Please make the terminal {least}, or press Q to quit.")
  }

  if app.screen is :working and ui.after("pause", 0s) { app.pause() }
}

fn draw(edit frame: Frame, app: App, palette: ColorSupport) {
  var page = Frame.new((paint.columns, paint.rows))
  match app.screen {
    :title => title_view.draw(edit page, app.number)
    :working => floor_view.draw(edit page, app.shift, app.selected)
    :paused => draw_waiting(edit page, app, "Paused.", [("Space", "carry on"), ("Q", "quit")])
    :asking_to_quit =>
      draw_waiting(edit page, app, "Leave the shift?", [("Y", "leave"), ("Space", "carry on")])
    :report(report) => report_view.draw(edit page, app.number, app.shift, report, palette)
  }

  // Just after a resize, the frame can be smaller than the page.
  frame.put_frame(
    max(frame.columns - page.columns, 0) / 2,
    max(frame.rows - page.rows, 0) / 2,
    page,
  )
  paint.fill_background(edit frame, paint.night)
}

// The showers stay in sight, with a notice in place of the usual keys.
fn draw_waiting(edit page: Frame, app: App, notice: Str, keys: [(Str, Str)]) {
  floor_view.draw(edit page, app.shift, app.selected)
  page.put(0, paint.rows - 1, " ".repeat(paint.columns), paint.plain)
  page.put(1, paint.rows - 1, " {notice} ", paint.chosen)
  paint.put_keys(edit page, notice.size + 5, paint.rows - 1, keys)
}
