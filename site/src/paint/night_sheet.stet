// Keeps a picture of the night that has one stroke for each drop in the sky.
import browser
import ../rules/tower { Area }
import ./brush { Pen }
import ./night

const repainted_in_a_frame = 150

data Sheet { pen: Pen, strokes: Int = 0 }

// A stroke can't be lifted off paper. So when the sky loses some, it's painted again on the spare
// sheet, over several frames, and then the two change places.
pub type NightSheet { shown: Sheet, spare: Sheet, view: Area }

pub fn NightSheet.new(first: Pen, second: Pen, view: Area) -> NightSheet {
  NightSheet { shown: blank_sheet(first, view), spare: blank_sheet(second, view), view }
}

pub fn NightSheet.picture(self) -> Pen { @shown.pen }
pub fn NightSheet.pens(self) -> List<Pen> { [@shown.pen, @spare.pen] }

pub fn NightSheet.update(edit self, strokes: Int) {
  if strokes >= @shown.strokes { return @shown.paint_up_to(strokes, @view) }

  if @spare.strokes > strokes { @spare = blank_sheet(@spare.pen, @view) }
  @spare.paint_up_to(min(strokes, @spare.strokes + repainted_in_a_frame), @view)
  if @spare.strokes == strokes { (@shown, @spare) = (@spare, @shown) }
}

fn Sheet.paint_up_to(edit self, strokes: Int, view: Area) {
  for number in @strokes..strokes { night.paint_stroke(@pen, number, view) }
  @strokes = strokes
}

fn blank_sheet(pen: Pen, view: Area) -> Sheet {
  pen.fill_style = brush.paper
  brush.cover(pen, view)
  Sheet { pen }
}
