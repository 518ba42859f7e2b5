import browser
import ../rules/lift { Lift }
import ../rules/tower { shaft_middle }
import ./brush { Pen, at }
import ./sketch { Sketch }

// The car is an open cage with a pitched roof.
pub fn paint(pen: Pen, car: Lift) {
  peak = at(shaft_middle, car.y - lift.car_height)
  eaves = peak.y + 10.0
  pen.fill_style = brush.gray
  pen.fill_rect(shaft_middle - 0.5, tower.tile_size, 1, peak.y - tower.tile_size)

  var cage = Sketch()
  for offset in [-15.0, -5.0, 5.0, 15.0] {
    cage.bar(at(peak.x + offset, eaves), at(peak.x + offset, car.y), 0.6 + offset.abs() / 11.0)
  }

  cage.bar(at(peak.x - 16.0, car.y - 4.0), at(peak.x + 16.0, car.y - 4.0), 12.0, color: brush.wood)
  for side in [-1.0, 1.0] {
    cage.stroke(peak, at(peak.x + side * 20.0, eaves), 6.0, bend: -3.0 * side)
  }

  cage.dot(peak, 2.6, color: brush.amber)
  cage.paint(pen)
}
