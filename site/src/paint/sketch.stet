// A small drawing that's painted with a rim of bare paper, so that it shows even when it's deep in
// ink. The marks are collected first, since the whole rim has to go under all of them.
import browser
import ./brush { Pen, Point, at }

data Mark { shape: Path2D, color: Text }

pub type Sketch { marks: List<Mark> }

pub fn Sketch.new() -> Sketch { Sketch { marks: [] } }

// `bend` moves the stroke's middle to its left, as seen from where it starts.
pub fn Sketch.stroke(
  edit self,
  from: Point,
  to: Point,
  width: F64,
  bend: F64 = 0.0,
  color: Str = brush.ink,
) {
  along = (to - from).direction()
  via = (from + to) / 2.0 + at(along.y, -along.x) * bend
  @marks.push(Mark { shape: brush.stroke_shape(from, via, to, width), color })
}

pub fn Sketch.bar(edit self, from: Point, to: Point, width: F64, color: Str = brush.ink) {
  @marks.push(Mark { shape: brush.ribbon([from, to], [width, width]), color })
}

pub fn Sketch.dot(edit self, middle: Point, radius: F64, color: Str = brush.ink) {
  @marks.push(Mark { shape: brush.circle(middle, radius), color })
}

pub fn Sketch.paint(self, pen: Pen) {
  pen.stroke_style = brush.paper
  pen.line_width = 2.0
  for mark in @marks { pen.stroke(mark.shape) }
  for mark in @marks {
    pen.fill_style = mark.color
    pen.fill(mark.shape)
  }
}
