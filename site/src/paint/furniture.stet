// What turns out to be in each room, once there's light to see it by.
import browser
import ../rules/tower { Floor, Room }
import ./brush { Pen }

// Each piece is two SVG paths that stand on the origin: one that's tinted, and one of bare lines.
data Piece { tint: Text, body: Text, lines: Text }

const oak = "rgb(154 107 53 / 0.3)"
const green = "rgb(47 125 91 / 0.4)"
const rose = "rgb(210 64 42 / 0.27)"
const steel = "rgb(91 140 190 / 0.28)"

const desk = Piece {
  tint: oak,
  body: "M-20 -19h40v3h-40zM6 -16h12v14h-12z",
  lines: "M-17 -16V0M6 -9h12M11 -12h2M11 -5h2M-12 -19l2 -6h11l2 6M-8 -25v-7h7v7",
}

const fern = Piece {
  tint: green,
  body: "M0 -10q-4 -15 -14 -15q3 9 14 15q-7 -16 0 -27q6 13 0 27q4 -16 14 -18q-2 12 -14 18",
  lines: "M-6 -10h12l-2 10h-8z",
}

const files = Piece {
  tint: steel,
  body: "M-8 0v-34h16V0z",
  lines: "M-8 -23h16M-8 -12h16M-2 -28h4M-2 -17h4M-2 -6h4M-5 -36h11M-6 -39l10 1",
}

const cooler = Piece {
  tint: steel,
  body: "M-2 -21q-5 -1 -5 -5v-9q7 -5 14 0v9q0 4 -5 5z",
  lines: "M-6 0v-20h12V0M-2 -15h4v4",
}

const sofa = Piece {
  tint: rose,
  body: "M-22 -3v-12q3 -3 5 0q-2 -9 7 -8h20q9 -1 7 8q2 -3 5 0v12z",
  lines: "M-17 -15v6h34v-6M0 -22v13M-18 -3v3M18 -3v3M-11 -46h22v15h-22zM-9 -33l6 -8l4 5l3 -3l5 6",
}

const books = Piece {
  tint: oak,
  body: "M-13 0v-42h26V0z",
  lines: "M-13 -28h26M-13 -14h26M-9 -28v-9m4 9v-10m4 10v-8m8 8l-4 -9M9 -14v-10m-4 10v-8m-9 8l4 -9M-9 -3h13m-12 -3h10",
}

const chart = Piece {
  tint: rose,
  body: "M-9 -20v-15h4v15zM-2 -20v-9h4v9zM5 -20v-3h4v3z",
  lines: "M-13 -40h26v23h-26zM-7 -17L-11 0M7 -17L11 0",
}

const clock = Piece {
  tint: oak,
  body: "M-7 0l2 -32h10l2 32z",
  lines: "M-7 -39a7 7 0 1 0 14 0a7 7 0 1 0 -14 0M0 -44v5l3 1M0 -28l1 15m-2 2a2 2 0 1 0 0 -0.1",
}

const coats = Piece {
  tint: steel,
  body: "M3 -36q8 4 8 22h-10z",
  lines: "M0 -42V-4M-7 0l7 -4l7 4M-7 -40q7 8 14 0",
}

const piano = Piece {
  tint: oak,
  body: "M-22 -14v-5h6v-4h36v9zM-14 -24l31 -16l1 2z",
  lines: "M-16 -14V0M16 -14V0M10 -23l2 -12M-2 -14v11h-4",
}

const bath = Piece {
  tint: steel,
  body: "M-20 -17h40q-1 14 -11 14h-18q-10 0 -11 -14",
  lines: "M-12 -3l-2 3M12 -3l2 3M17 -17v-22q-2 -7 -9 -2m-3 -1l5 4M-10 -17q-3 -4 1 -4q0 -5 4 -3l2 1l-2 1q3 4 -1 5",
}

// There are two pieces for each room, from west to east.
table pieces_on(floor: Floor) -> [Piece; 6] {
  8    => [fern, coats, piano, clock, bath, fern]
  7    => [books, clock, chart, desk, files, cooler]
  6    => [desk, fern, books, books, sofa, coats]
  5    => [cooler, chart, desk, desk, files, files]
  4    => [fern, sofa, clock, chart, desk, books]
  3    => [files, desk, fern, cooler, chart, desk]
  2    => [books, chart, sofa, coats, desk, fern]
  1    => [desk, desk, files, files, cooler, books]
  else => [sofa, fern, desk, clock, coats, sofa]
}

pub fn paint(pen: Pen, room: Room) {
  for place, share in [0.27, 0.73] {
    pen.save()
    pen.translate(room.area.left + room.area.width() * share, room.area.bottom - 0.5)
    paint_piece(pen, pieces_on(room.floor)[Int(room.wing) * 2 + place])
    pen.restore()
  }
}

// Going over the lines twice, a little apart, makes them thick and thin as a nib would.
fn paint_piece(pen: Pen, piece: Piece) {
  outline = Path2D(piece.body + piece.lines)
  pen.stroke_style = brush.ink_wash(0.4)
  pen.line_width = 0.8
  for _ in 0..2 {
    pen.stroke(outline)
    pen.translate(0.5, -0.2)
    pen.rotate(0.008)
  }

  pen.fill_style = piece.tint
  pen.fill(Path2D(piece.body))
}
