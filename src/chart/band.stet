// The shading behind a chart's lines, which shows the range that the bather wanted.
import colors { ColorSupport }
import extra/tui { Style }
import /src/bather { Bather, Guest }
import /src/water { Temperature }
import ./scale { Row, Scale }

const wanted_color: tui.Color = :numbered(22)

// Whether all, part or none of a row is in the bather's range. Neither 16 nor 256 colors have a
// darker green, and the lines would be lost on a brighter one, so a dim row is gray.
pub table Shade | background: tui.Color {
  green         | wanted_color
  dim           | :numbered(237)
  plain         | :usual
}

// With fewer than 256 colors, that gray looks just like a plain row, so it's stippled.
pub fn Shade.filler(self, palette: ColorSupport) -> Str {
  if self is :dim and palette is not :ansi256 | :true_color { "░" } else { " " }
}

pub fn Shade.style(self) -> Style { Style { color: wanted_color, background: @background } }

pub fn shade_of(scale: Scale, row: Row, guest: Guest) -> Shade {
  (bottom, top) = (scale.label(row) - scale.step / 2, scale.label(row) + scale.step / 2)
  if guest.coolest() <= bottom and top <= guest.warmest() {
    :green
  } else if bottom < guest.warmest() and guest.coolest() < top {
    :dim
  } else {
    :plain
  }
}

// No green row holds water that the bather would call too cold or too hot, and no plain row holds
// a temperature that's strictly inside their range.
pub proof fn band_is_true(scale: Scale, row: Row, person: Bather, temperature: Temperature) {
  require scale.holds(row, temperature)

  claim if shade_of(scale, row, person.guest) is :green
      and person.felt?.temperature == temperature {
    person.reaction() is :content | :trickle
  }

  claim if shade_of(scale, row, person.guest) is :plain {
    (temperature - person.guest.ideal).abs() >= person.guest.tolerance
  }
}
