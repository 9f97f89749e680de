// Which temperatures a chart's rows stand for, zoomed in or out.
import extra/tui { Style }
import /src/plot { Point, Urgency, dots_per_row }
import /src/shower { Visit }
import /src/water { Temperature }

// The bather's ideal is the middle row.
pub const rows_each_side = 5
pub const temperature_rows = 2 * rows_each_side + 1

// The top row is 0.
pub type Row = Int where 0 <= it < temperature_rows

// `step` is the difference between one row and the next.
pub data Scale { ideal: Temperature, step: Temperature }

// Zoomed in, each row is a degree, whatever that leaves off the chart.
pub fn Scale.new(visit: Visit, is_zoomed: Bool) -> Scale {
  claim result.ideal == visit.bather.guest.ideal
  claim if is_zoomed { result.step == 1_00 }
  claim if not is_zoomed {
    every sample in visit.samples {
      result.fits(sample.sent) and result.fits(sample.felt?.temperature)
    }
  }

  if is_zoomed {
    Scale { ideal: visit.bather.guest.ideal, step: 1_00 }
  } else {
    Scale.fitting(visit)
  }
}

// The finest scale of whole degrees that has room for every temperature.
fn Scale.fitting(visit: Visit) -> Scale {
  claim result.ideal == visit.bather.guest.ideal and result.step > 0 and result.step % 1_00 == 0
  claim every sample in visit.samples {
    result.fits(sample.sent) and result.fits(sample.felt?.temperature)
  }

  ideal = visit.bather.guest.ideal
  var furthest = 0
  for sample in visit.samples {
    if sample.sent is some(sent) { furthest = max(furthest, (sent - ideal).abs()) }
    if sample.felt is some(felt) { furthest = max(furthest, (felt.temperature - ideal).abs()) }
  }

  Scale { ideal, step: (2 * furthest / (temperature_rows * 1_00) + 1) * 1_00 }
}

pub spec fn Scale.fits(self, temperature: Temperature?) -> Bool {
  degrees = temperature else return true
  2 * (degrees - @ideal).abs() < temperature_rows * @step
}

pub fn Scale.point(
  self,
  temperature: Temperature?,
  style: Style,
  urgency: Urgency = :calm,
) -> Point? {
  claim (result is none) == (temperature is none)

  // The point is on the chart, in a row that holds its temperature.
  claim if result is some(point)
      and temperature is some(degrees)
      and @fits(degrees)
      and @step % 2 == 0 {
    row = temperature_rows - 1 - point.height / dots_per_row
    point.style == style
      and point.urgency == urgency
      and point.height >= 0
      and row >= 0
      and @holds(row, degrees)
  }

  // Water that's right on the bottom edge is off the chart, as it is on the top one.
  above_bottom = (try temperature) - @ideal + temperature_rows * @step / 2
  height = if above_bottom > 0 { above_bottom * dots_per_row / @step } else { -1 }
  Point { height, style, urgency }
}

// The temperature that a row is labeled with.
pub fn Scale.label(self, row: Row) -> Int { @ideal + (rows_each_side - row) * @step }

// A row reaches halfway to the labels on each side of it.
pub spec fn Scale.holds(self, row: Row, temperature: Int) -> Bool {
  2 * (temperature - @label(row)).abs() <= @step
}

// Zoomed in, water is beyond an edge just when it's 5.5° or more from the ideal on that side. So
// no water is put in a row that doesn't hold it.
pub proof fn zoom_is_true(visit: Visit, temperature: Temperature, style: Style, urgency: Urgency) {
  spec scale = Scale.new(visit, true)
  spec excess = temperature - visit.bather.guest.ideal

  claim scale.point(temperature, style, urgency) is some(point)
    and (point.height < 0) == (excess <= -5_50)
    and (point.height >= 11 * dots_per_row) == (excess >= 5_50)
    and if excess.abs() < 5_50 { scale.holds(10 - point.height / dots_per_row, temperature) }
}

// The ideal is in the middle, and each row's label is a step above the next one's.
pub proof fn labels_are_even(scale: Scale, row: Row) {
  claim scale.label(temperature_rows / 2) == scale.ideal
  claim if row > 0 { scale.label(row - 1) == scale.label(row) + scale.step }
}
