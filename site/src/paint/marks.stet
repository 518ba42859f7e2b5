// What's drawn over the picture to show the player where to look.
import browser
import ../rules/drop { Drop }
import ../rules/goal { Goal }
import ../rules/tower
import ./brush { Pen, at }

const ring_radius = 10.0

// A white edge makes a ring show in a gloomy room too.
pub fn paint_rings(pen: Pen, specks: [Drop]) {
  for (color, width) in [(brush.white, 4.6), (brush.vermilion, 2.6)] {
    pen.stroke_style = color
    pen.line_width = width
    for speck in specks { pen.stroke(brush.circle(at(speck.x, speck.y), ring_radius)) }
  }
}

const midnight = "#3346c4"

// A room that's to be kept unlit has a blue frame, and a moon in its corner.
pub fn paint_marked_rooms(pen: Pen, goal: Goal) {
  for number, room in tower.rooms {
    if not goal.marks(number) { continue }
    badge = at(room.area.left + 19.0, room.area.top + 19.0)
    pen.fill_style = midnight
    brush.outline(pen, room.area.grown(-2.0), 4.0)
    brush.dot(pen, badge.x, badge.y, 13.0)
    pen.fill_style = brush.white
    brush.dot(pen, badge.x, badge.y, 9.0)
    pen.fill_style = midnight
    brush.dot(pen, badge.x + 4.0, badge.y - 3.0, 7.5)
  }
}
