// What's drawn over the picture to show the player where to look.
import browser
import ../rules/drop { Drop }
import ./brush { Pen, at }

const ring_radius = 10.0

// A white edge makes a ring show in a gloomy room too.
pub fn paint_rings(pen: Pen, specks: [Drop]) {
  for (color, width) in [(brush.white, 4.6), (brush.vermilion, 2.6)] {
    pen.stroke_style = color
    pen.line_width = width
    for speck in specks { pen.stroke(brush.circle(at(speck.x, speck.y), ring_radius)) }
  }
}
