// The state of the interface, and what each key does to it.
import extra/tui { Key }
import ./report { Report }
import ./roster { ShiftNumber, ShowerIndex, max_shift_number, shower_count }
import ./shift { Shift }

pub type Screen = title | working | paused | asking_to_quit | report(Report)

pub type App {
  pub readonly number: ShiftNumber,
  pub readonly shift: Shift,
  pub readonly screen: Screen,
  pub readonly selected: ShowerIndex = 0,
  pub readonly has_quit: Bool = false,
}

pub fn App.new(number: ShiftNumber, screen: Screen = :title) -> App {
  App { number, shift: Shift.new(roster.bookings(number)), screen }
}

pub fn App.tick(edit self) {
  require @screen is :working

  // The report comes up just when the shift is over, and is zoomed out and held.
  claim @shift == (old @shift).ticked()
  claim if @shift.is_over() {
    @screen is :report(report) and report.chosen == 0 and not report.is_zoomed and report.is_held
  } else {
    @screen is :working
  }

  @shift.tick()
  if @shift.is_over() { @screen = :report(Report.new(@shift.records)) }
}

pub fn App.release_report(edit self) {
  if edit @screen is :report(report) { report.is_held = false }
}

pub fn App.pause(edit self) {
  require @screen is :working

  claim @shift == old @shift and @screen is :paused

  @screen = :paused
}

pub fn App.press(edit self, key: Key) {
  // Until the report, no key touches the water or a bather, or cuts the shift short. Unless the
  // clock is running, none turns a valve either.
  claim if old @screen is not :report(_) {
    @shift.is_same_moment(old @shift) and @screen is not :report(_)
  }

  claim if old @screen is :title | :paused | :asking_to_quit { @shift == old @shift }

  // The report's records stay as they are, until N or R starts another shift.
  claim if old @screen is :report(_) and key is not :char('n' | 'N' | 'r' | 'R') {
    @shift == old @shift and @screen is :report(_)
  }

  // No key loses a report that's held, or ends the hold. R, N and Q then change nothing at all.
  claim if old @screen is :report(before) and before.is_held {
    @screen is :report(after)
      and @shift == old @shift
      and @has_quit == old @has_quit
      and after.is_held
      and if key is :char('n' | 'N' | 'r' | 'R' | 'q' | 'Q') { self == old self }
  }

  // Once it's released, no key holds it again, and those three leave it.
  claim if old @screen is :report(before) and not before.is_held {
    (if @screen is :report(after) { not after.is_held })
      and (if key is :char('n' | 'N' | 'r' | 'R') { @screen is :working and @shift.now == 0 })
      and if key is :char('q' | 'Q') { @has_quit }
  }

  // Z switches the report's zoom, and changes nothing else there or on any other screen.
  claim if key is :char('z' | 'Z') {
    if old @screen is :report(before) {
      self
        == App { ..old self, screen: :report(Report { ..before, is_zoomed: not before.is_zoomed }) }
    } else {
      self == old self
    }
  }

  // Any other key leaves the zoom as it is, for as long as the report is up.
  claim if old @screen is :report(before) and @screen is :report(after) {
    key is :char('z' | 'Z') or after.is_zoomed == before.is_zoomed
  }

  // No one key throws a shift away.
  claim if old @screen is :working | :paused { @has_quit == old @has_quit }
  claim if old @screen is :asking_to_quit and key is not :char('y' | 'Y') {
    @has_quit == old @has_quit
  }

  // A key moves just one valve of the chosen shower, by a notch at most.
  claim every at in 0..shower_count {
    (before, after) = ((old @shift).showers[at].valves, @shift.showers[at].valves)
    moved = (after.hot - before.hot).abs() + (after.cold - before.cold).abs()
    if old @screen is :working {
      moved <= if at == old @selected { 1 } else { 0 }
    }
  }

  lower: Key = if key is :char(char) { :char(char.lower_ascii()) } else { key }
  match @screen {
    :working => @press_at_work(lower)
    :title | :paused | :asking_to_quit => @press_while_waiting(lower)
    :report(report) => @press_in_report(lower, report)
  }
}

// This is only for the proof below.
fn App.after(self, key: Key) -> App? {
  var app = self
  app.press(key)
  app
}

pub proof fn zooming_twice_changes_nothing(app: App, first: Key, second: Key) {
  require first is :char('z' | 'Z') and second is :char('z' | 'Z')

  claim if app.after(first) is some(once) and once.after(second) is some(twice) { twice == app }
}

fn App.press_at_work(edit self, key: Key) {
  match key {
    :left => @selected = (@selected - 1).floor_mod(shower_count)
    :right => @selected = (@selected + 1) % shower_count
    :char('w') => @shift.turn(@selected, :hot, 1)
    :char('s') => @shift.turn(@selected, :hot, -1)
    :char('e') => @shift.turn(@selected, :cold, 1)
    :char('d') => @shift.turn(@selected, :cold, -1)
    :char(' ') | :escape => @pause()
    // Q is next to W, so a slip mustn't end the shift.
    :char('q') => @screen = :asking_to_quit
    :char(char) if char is '1'..='5' => @selected = Int(char) - Int('1')
    else => {}
  }
}

fn App.press_while_waiting(edit self, key: Key) {
  match (@screen, key) {
    (_, :char(' ') | :enter | :escape) | (:asking_to_quit, :char('n')) => @screen = :working
    (:title, :char('q')) | (:asking_to_quit, :char('y')) => @has_quit = true
    (:paused, :char('q')) => @screen = :asking_to_quit
    else => {}
  }
}

// No key for the valves leaves the report, since the shift can end as one is pressed.
fn App.press_in_report(edit self, key: Key, take report: Report) {
  match key {
    // R is next to E and Q is next to W, so these wait until the player has seen the report.
    :char('n' | 'r' | 'q') if report.is_held => {}
    :char('n') => self = App.new(@number % max_shift_number + 1, :working)
    :char('r') => self = App.new(@number, :working)
    :char('q') => @has_quit = true
    else => {
      report.press(key, @shift.records)
      @screen = :report(report)
    }
  }
}
