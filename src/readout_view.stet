// The two rows below a chart, which tell of the tick that its cursor is on.
import extra/tui { Frame }
import ./bather { Reaction }
import ./causes
import ./changes { Change }
import ./chart/marks { Mark }
import ./complaints { Complaint }
import ./paint
import ./shift { Record, Shift }
import ./shower { Valves }

const rows = 2
pub const size = (paint.columns, rows)

const grade_column = 34
const cause_column = 46

table words(reaction: Reaction) -> Str {
  :dry      => "dry"
  :trickle  => "a trickle"
  :freezing => "freezing"
  :chilly   => "chilly"
  :content  => "content"
  :too_warm => "too warm"
  :scalded  => "scalded"
}

pub fn draw(edit frame: Frame, shift: Shift, record: Record, cursor: Size) {
  draw_sample(edit frame, shift, record, cursor)
  if complaints.beginning_at(record.visit, cursor) is some(complaint) {
    draw_cause(edit frame, shift, record, complaint)
  }
}

// Each row starts with its mark, and so is the legend for it.
fn draw_sample(edit frame: Frame, shift: Shift, record: Record, cursor: Size) {
  sample = record.visit.samples[cursor]
  frame.put(1, 0, Mark.cursor.line, Mark.cursor.style)
  frame.append(" {paint.seconds(cursor)}  ", paint.strong)
  frame.append(words(sample.reaction), paint.reaction_style(sample.reaction))

  portion = sample.felt else return
  frame.append("  {paint.degrees(portion.temperature)}", paint.plain)
  if portion.is_standing() {
    frame.put(3, 1, "standing water", paint.plain)
    return
  }

  sender = shift.sender_of(record.shower, portion)
  valves = sender.valves_at(portion.sent_at) else panic("that tick is in the visit")
  delay = record.tick_at(cursor) - portion.sent_at
  if record.sending_offset(portion) is not none {
    frame.put(1, 1, Mark.sending.line, Mark.sending.style)
  }

  frame.put(3, 1, "sent {paint.seconds(delay)} before at {notches(valves)}", paint.plain)
}

fn draw_cause(edit frame: Frame, shift: Shift, record: Record, complaint: Complaint) {
  frame.put(grade_column, 0, "{words(complaint.grade)}:", paint.reaction_style(complaint.grade))
  lines: List<Text> = match causes.trace_back(shift, record, complaint) {
    :standing_water => ["it was standing in the pipe"]
    :left_over(name) => ["left over from {name}"]
    :first_own_water => ["the first of {record.visit.bather.guest.name}'s own water"]
    :changed(list) => list.map(change => describe(change, record))
    :boiler => ["nothing changed but the boiler"]
  }

  for row, line in lines.first_items(rows) { frame.put(cause_column, row, line, paint.plain) }
  if lines.size > rows {
    frame.put(grade_column, 1, "+{lines.size - rows} more", paint.quiet)
  }
}

// Its time is on the chart of this record.
fn describe(change: Change, record: Record) -> Text {
  (time, stall) = (paint.seconds(record.offset_of(change.tick)), "shower {change.shower + 1}")
  match change.event {
    :arrival(name) => "{time} {name} came to {stall}"
    :departure(name) => "{time} {name} left {stall}"
    :turn(before, after) => "{time} {stall}, {notches(before)} → {notches(after)}"
  }
}

fn notches(valves: Valves) -> Text { "H{valves.hot} C{valves.cold}" }
