// The two rows below a chart, which tell of the tick that its cursor is on.
import extra/tui { Frame }
import ./bather { Reaction }
import ./chart_view { Mark }
import ./paint
import ./shift { Record, Shift }
import ./shower { Valves }

pub const size = (paint.columns, 2)

table words(reaction: Reaction) -> Str {
  :dry      => "dry"
  :trickle  => "a trickle"
  :freezing => "freezing"
  :chilly   => "chilly"
  :content  => "content"
  :too_warm => "too warm"
  :scalded  => "scalded"
}

// Each row starts with its mark, and so is the legend for it.
pub fn draw(edit frame: Frame, shift: Shift, record: Record, cursor: Size) {
  sample = record.visit.samples[cursor]
  frame.put(1, 0, Mark.cursor.line, Mark.cursor.style)
  frame.append(" {paint.seconds(cursor)}  ", paint.strong)
  frame.append(words(sample.reaction), paint.reaction_style(sample.reaction))

  portion = sample.felt else return
  frame.append("  {paint.degrees(portion.temperature)}", paint.plain)
  if portion.is_standing() {
    frame.put(3, 1, "standing water", paint.plain)
    return
  }

  sender = shift.record_at(record.shower, portion.sent_at) else panic("an empty stall drew water")
  valves = sender.valves_at(portion.sent_at) else panic("that tick is in the visit")
  delay = record.began_at() + cursor - portion.sent_at
  if portion.sent_at >= record.began_at() { frame.put(1, 1, Mark.sending.line, Mark.sending.style) }
  frame.put(3, 1, "sent {paint.seconds(delay)} before at {notches(valves)}", paint.plain)
}

fn notches(valves: Valves) -> Text { "H{valves.hot} C{valves.cold}" }
