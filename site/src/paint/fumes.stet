// The darkness that's in the air.
import browser
import ../rules/drop { Drop }
import ./brush { Pen }

pub fn paint(pen: Pen, drops: [Drop]) {
  for drop in drops {
    match drop.form {
      :foam => paint_bubble(pen, drop)
      else => {}
    }
  }
}

fn paint_bubble(pen: Pen, drop: Drop) {
  radius = (3.8 + 3.6 * drop.quirk) * min(0.5 + drop.seconds(), 1.0)
  pen.fill_style = "rgb(146 146 156 / 0.88)"
  brush.dot(pen, drop.x, drop.y, radius)
  pen.stroke_style = "#45454f"
  pen.line_width = 0.7
  pen.stroke()
  pen.fill_style = brush.white
  brush.dot(pen, drop.x - radius * 0.35, drop.y - radius * 0.35, radius * 0.2)
}
