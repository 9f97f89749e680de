// What a chart's lines, shades, bars and signs mean.
import colors { ColorSupport }
import extra/tui { Frame }
import /src/paint
import /src/plot
import ./band { Shade }
import ./strip { Sign }
import ./temperatures { sent_style }

pub fn draw_legend(
  edit frame: Frame,
  column: Int,
  row: Int,
  has_arrows: Bool,
  palette: ColorSupport,
) {
  frame.put(column, row, "⠒⠒ felt   ", paint.reaction_style(:content))
  frame.append("⠒⠒ sent", sent_style)
  frame.put(column, row + 1, Shade.green.filler(palette).repeat(2), Shade.green.style())
  frame.append(" wanted ", paint.quiet)
  frame.append(Shade.dim.filler(palette).repeat(2), Shade.dim.style())
  frame.append(" partly", paint.quiet)
  frame.put(column, row + 2, "▄▆ valves", paint.quiet)
  if has_arrows {
    frame.append(" {plot.up_arrow}{plot.down_arrow} beyond", paint.quiet)
  }

  for at, sign in Sign.all {
    frame.put(column + at % 2 * 10, row + 3 + at / 2, sign.symbol, paint.plain)
    frame.append(" {sign.meaning}", paint.quiet)
  }
}
