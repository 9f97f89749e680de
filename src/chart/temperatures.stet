// The top of a chart: the lines for what was sent and what was felt, in front of the band.
import colors { ColorSupport }
import extra/tui { Frame, Style }
import /src/bather { Reaction }
import /src/paint
import /src/plot { Plot, Urgency }
import /src/shower { Visit }
import ./band { Shade, shade_of }
import ./layout { plot_columns, plot_left, put_label }
import ./marks { Mark, draw_marks }
import ./scale { Scale, rows_each_side, temperature_rows }

pub const sent_style = Style { color: :numbered(243) }

// `shades` has one for each row, from the top.
pub type Temperatures { scale: Scale, shades: List<Shade>, sent: Plot, felt: Plot }

pub fn Temperatures.new(visit: Visit, is_zoomed: Bool) -> Temperatures {
  scale = Scale.new(visit, is_zoomed)
  sent = visit.samples.map(sample => scale.point(sample.sent, sent_style))
  felt = visit.samples.map(sample => {
    scale.point(
      sample.felt?.temperature,
      paint.reaction_style(sample.reaction),
      urgency_of(sample.reaction),
    )
  })

  Temperatures {
    scale,
    shades: List.filled_by(temperature_rows, row => shade_of(scale, row, visit.bather.guest)),
    sent: Plot.new(plot_columns, temperature_rows, sent),
    felt: Plot.new(plot_columns, temperature_rows, felt),
  }
}

// Where ticks share a cell, a complaint covers contentment, and a yelp covers both.
fn urgency_of(reaction: Reaction) -> Urgency {
  if reaction.is_yelp { :alert } else if reaction is :content { :calm } else { :warning }
}

pub fn Temperatures.has_yelp_off_chart(self) -> Bool { @felt.has_alert_beyond_edge() }

pub fn Temperatures.draw(self, edit frame: Frame, marks: [(Int, Mark)], palette: ColorSupport) {
  for row in 0..temperature_rows {
    style = if row == rows_each_side { paint.strong } else { paint.quiet }
    put_label(edit frame, row, "{@scale.label(row) / 1_00}°", style)
  }

  var area = Frame.new((plot_columns, temperature_rows))
  for row, shade in @shades {
    area.put(0, row, shade.filler(palette).repeat(plot_columns), shade.style())
  }

  draw_marks(edit area, 0, 0, marks)
  @sent.draw(edit area, 0, 0)
  @felt.draw(edit area, 0, 0)
  for row, runs in area.runs() {
    paint.fill_row(edit area, row, runs, @shades[row].background)
  }

  frame.put_frame(plot_left, 0, area)
}
