// The state of the interface, and what each key does to it.
import extra/tui { Key }
import ./roster { ShiftNumber, ShowerIndex, shower_count }
import ./shift { Shift }

pub type App {
  pub readonly number: ShiftNumber,
  pub readonly shift: Shift,
  pub readonly selected: ShowerIndex = 0,
  pub readonly has_quit: Bool = false,
}

pub fn App.new(number: ShiftNumber) -> App {
  App { number, shift: Shift.new(roster.bookings(number)) }
}

pub fn App.tick(edit self) { @shift.tick() }

pub fn App.press(edit self, key: Key) {
  match ignoring_case(key) {
    :left => @selected = (@selected - 1).floor_mod(shower_count)
    :right => @selected = (@selected + 1) % shower_count
    :char('w') => @shift.turn(@selected, :hot, 1)
    :char('s') => @shift.turn(@selected, :hot, -1)
    :char('e') => @shift.turn(@selected, :cold, 1)
    :char('d') => @shift.turn(@selected, :cold, -1)
    :char('q') => @has_quit = true
    :char(char) if char is '1'..='5' => @selected = Int(char) - Int('1')
    else => {}
  }
}

fn ignoring_case(key: Key) -> Key {
  if key is :char(char) { :char(char.lower_ascii()) } else { key }
}
