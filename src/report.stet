// What the player is looking at in the report, and the keys that change it.
import extra/tui { Key }
import ./complaints
import ./shift { Record }
import ./water { ticks_per_second }

pub data Report {
  // Which of the shift's records is on the chart.
  chosen: Size = 0,
  // An offset in that visit.
  cursor: Size = 0,
  is_zoomed: Bool = false,
  // It has only just come up, and no key can leave it yet.
  is_held: Bool = false,
}

pub fn Report.new(records: [Record]) -> Report {
  var report = Report { is_held: true }
  report.open_chart(records, 0)
  report
}

// A letter has to be in lower case. The keys that leave the report are the app's.
pub fn Report.press(edit self, key: Key, records: [Record]) {
  visit = records[@chosen].visit
  match key {
    :up => @open_chart(records, (@chosen - 1).floor_mod(records.size))
    :down => @open_chart(records, (@chosen + 1) % records.size)
    :left => @cursor = max(@cursor - ticks_per_second, 0)
    :right => @cursor = min(@cursor + ticks_per_second, visit.samples.size - 1)
    :char(',') => @cursor = complaints.last_before(visit, @cursor) else @cursor
    :char('.') => @cursor = complaints.first_from(visit, @cursor + 1) else @cursor
    :char('z') => @is_zoomed = not @is_zoomed
    else => {}
  }
}

fn Report.open_chart(edit self, records: [Record], chosen: Size) {
  @chosen = chosen
  @cursor = complaints.first_from(records[chosen].visit, 0) else 0
}
