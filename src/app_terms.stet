// The rules that every key keeps, for the claims on `App.press`. In each, `before` is the app as
// the key found it. None of this is built into the game.
part of app

// Before the report: at the title, during a shift or in a pause.

spec fn App.keeps_shift_rules(self, before: App, key: Key) -> Bool {
  @has_left_water_alone(before)
    and @has_turned_a_notch_at_most(before)
    and @has_quit_only_on_yes(before, key)
    and if key is :char('z' | 'Z') { self == before }
}

// No key touches the water or a bather, or cuts the shift short. Unless the clock is running, none
// turns a valve either.
spec fn App.has_left_water_alone(self, before: App) -> Bool {
  @shift.is_same_moment(before.shift)
    and @screen is not :report(_)
    and if before.screen is :title | :paused | :asking_to_quit { @shift == before.shift }
}

// A key moves just one valve of the chosen shower, by a notch at most.
spec fn App.has_turned_a_notch_at_most(self, before: App) -> Bool {
  every at in 0..shower_count {
    (from, to) = (before.shift.showers[at].valves, @shift.showers[at].valves)
    moved = (to.hot - from.hot).abs() + (to.cold - from.cold).abs()
    moved <= if at == before.selected { 1 } else { 0 }
  }
}

// No one key throws a shift away.
spec fn App.has_quit_only_on_yes(self, before: App, key: Key) -> Bool {
  is_yes = before.screen is :asking_to_quit and key is :char('y' | 'Y')
  before.screen is :title or is_yes or @has_quit == before.has_quit
}

// In the report. `report` is the one that `before` had up.

spec fn App.keeps_report_rules(self, before: App, report: Report, key: Key) -> Bool {
  @has_kept_records(before, key)
    and @has_zoomed_only_on_z(before, report, key)
    and if report.is_held { @has_stayed_held(before, key) } else { @has_stayed_released(key) }
}

// The records stay as they are, until N or R starts another shift.
spec fn App.has_kept_records(self, before: App, key: Key) -> Bool {
  key is :char('n' | 'N' | 'r' | 'R') or (@shift == before.shift and @screen is :report(_))
}

// Z switches the zoom, and changes nothing else. Any other key leaves the zoom as it is, for as
// long as the report is up.
spec fn App.has_zoomed_only_on_z(self, before: App, report: Report, key: Key) -> Bool {
  if key is :char('z' | 'Z') {
    self == App { ..before, screen: :report(Report { ..report, is_zoomed: not report.is_zoomed }) }
  } else {
    if @screen is :report(after) { after.is_zoomed == report.is_zoomed }
  }
}

// No key loses a report that's held, or ends the hold. R, N and Q then change nothing at all.
spec fn App.has_stayed_held(self, before: App, key: Key) -> Bool {
  @screen is :report(after)
    and after.is_held
    and @shift == before.shift
    and @has_quit == before.has_quit
    and if key is :char('n' | 'N' | 'r' | 'R' | 'q' | 'Q') { self == before }
}

// Once it's released, no key holds it again, and those three leave it.
spec fn App.has_stayed_released(self, key: Key) -> Bool {
  (if @screen is :report(after) { not after.is_held })
    and (if key is :char('n' | 'N' | 'r' | 'R') { @screen is :working and @shift.now == 0 })
    and if key is :char('q' | 'Q') { @has_quit }
}
