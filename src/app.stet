// The state of the interface, and what each key does to it.
part app_terms, proofs/zoom

import extra/tui { Key }
import ./report { Report }
import ./roster { ShiftNumber, ShowerIndex, max_shift_number, shower_count }
import ./shift { Shift }

pub type Screen = title | working | paused | asking_to_quit | report(Report)

pub type App {
  pub readonly number: ShiftNumber,
  pub readonly shift: Shift,
  pub readonly screen: Screen,
  pub readonly selected: ShowerIndex = 0,
  pub readonly has_quit: Bool = false,
}

pub fn App.new(number: ShiftNumber, screen: Screen = :title) -> App {
  App { number, shift: Shift.new(roster.bookings(number)), screen }
}

pub fn App.tick(edit self) {
  require @screen is :working

  // The report comes up just when the shift is over, and is zoomed out and held.
  claim @shift == (old @shift).ticked()
  claim if @shift.is_over() {
    @screen is :report(report) and report.chosen == 0 and not report.is_zoomed and report.is_held
  } else {
    @screen is :working
  }

  @shift.tick()
  if @shift.is_over() { @screen = :report(Report.new(@shift.records)) }
}

pub fn App.release_report(edit self) {
  if edit @screen is :report(report) { report.is_held = false }
}

pub fn App.pause(edit self) {
  require @screen is :working

  claim @shift == old @shift and @screen is :paused

  @screen = :paused
}

pub fn App.press(edit self, key: Key) {
  claim if old @screen is not :report(_) { @keeps_shift_rules(old self, key) }
  claim if old @screen is :report(report) { @keeps_report_rules(old self, report, key) }

  lower: Key = if key is :char(char) { :char(char.lower_ascii()) } else { key }
  match @screen {
    :working => @press_at_work(lower)
    :title | :paused | :asking_to_quit => @press_while_waiting(lower)
    :report(report) => @press_in_report(lower, report)
  }
}

fn App.press_at_work(edit self, key: Key) {
  match key {
    :left => @selected = (@selected - 1).floor_mod(shower_count)
    :right => @selected = (@selected + 1) % shower_count
    :char('w') => @shift.turn(@selected, :hot, 1)
    :char('s') => @shift.turn(@selected, :hot, -1)
    :char('e') => @shift.turn(@selected, :cold, 1)
    :char('d') => @shift.turn(@selected, :cold, -1)
    :char(' ') | :escape => @pause()
    // Q is next to W, so a slip mustn't end the shift.
    :char('q') => @screen = :asking_to_quit
    :char(char) if char is '1'..='5' => @selected = Int(char) - Int('1')
    else => {}
  }
}

fn App.press_while_waiting(edit self, key: Key) {
  match (@screen, key) {
    (_, :char(' ') | :enter | :escape) | (:asking_to_quit, :char('n')) => @screen = :working
    (:title, :char('q')) | (:asking_to_quit, :char('y')) => @has_quit = true
    (:paused, :char('q')) => @screen = :asking_to_quit
    else => {}
  }
}

// No key for the valves leaves the report, since the shift can end as one is pressed.
fn App.press_in_report(edit self, key: Key, take report: Report) {
  match key {
    // R is next to E and Q is next to W, so these wait until the player has seen the report.
    :char('n' | 'r' | 'q') if report.is_held => {}
    :char('n') => self = App.new(@number % max_shift_number + 1, :working)
    :char('r') => self = App.new(@number, :working)
    :char('q') => @has_quit = true
    else => {
      report.press(key, @shift.records)
      @screen = :report(report)
    }
  }
}
