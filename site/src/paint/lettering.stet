// The words in the picture.
import browser
import ../rules/person { Person }
import ../rules/tower { Area }
import ./brush { Pen, at }

const typeface =
  "'Iowan Old Style', 'Palatino Linotype', Palatino, Georgia, 'Liberation Serif', serif"

pub fn paint_speech(pen: Pen, speaker: Person, words: Str, view: Area) {
  pen.font = "italic 15px {typeface}"
  pen.text_align = :center
  width = pen.measure_text(words).width + 16.0
  x = max(min(speaker.x + 12.0, view.right - width / 2.0), view.left + width / 2.0)
  bottom = speaker.y - 50.0

  balloon = Path2D()
  balloon.round_rect(x - width / 2.0, bottom - 21.0, width, 21, 10)
  balloon.move_to(speaker.x, bottom - 2.0)
  balloon.line_to(speaker.x + 9.0, bottom - 2.0)
  balloon.line_to(speaker.x + 1.0, bottom + 7.0)
  balloon.close_path()
  pen.stroke_style = brush.ink
  pen.line_width = 2.4
  pen.stroke(balloon)
  pen.fill_style = brush.white
  pen.fill(balloon)
  pen.fill_style = brush.ink
  pen.fill_text(words, x, bottom - 6.0)
}

// Points a newcomer to a window halfway up, if there's enough sky to write on.
pub fn paint_invitation(pen: Pen, view: Area) {
  pane = tower.openings[tower.west_window(5)].area
  tip = at(pane.left - 12.0, pane.middle_y())
  if tip.x - 250.0 < view.left { return }

  pen.fill_style = brush.vermilion
  brush.curve(pen, tip + at(-120.0, -42.0), tip + at(-90.0, 12.0), tip, 5.0)
  brush.curve(pen, tip, tip + at(-10.0, -3.0), tip + at(-19.0, -10.0), 4.5)
  brush.curve(pen, tip, tip + at(-9.0, 5.0), tip + at(-15.0, 14.0), 4.5)
  pen.font = "italic 30px {typeface}"
  pen.text_align = :center
  pen.fill_text("Open a window", tip.x - 135.0, tip.y - 56.0)
}

// A finished ink painting gets a red seal.
pub fn paint_seal(pen: Pen, view: Area) {
  pen.save()
  pen.translate(max(view.left + 76.0, -170.0), view.top + 36.0 + view.width() / 16.0)
  pen.rotate(-0.09)
  brush.panel(pen, brush.area(-46.0, -42.0, 92.0, 84.0), brush.vermilion)
  pen.fill_style = brush.white
  brush.outline(pen, brush.area(-40.0, -36.0, 80.0, 72.0), 2.0)
  pen.font = "bold 25px {typeface}"
  pen.text_align = :center
  pen.fill_text("SPOT", 0, -6, max_width: 68)
  pen.fill_text("LESS", 0, 23, max_width: 68)
  pen.restore()
}
