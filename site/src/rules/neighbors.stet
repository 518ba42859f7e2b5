// Finds the drops that are near enough to push on each other.
import ./drop { Drop }
import ./tower

pub const reach = 16.0

// The grid has a border of empty cells, so that every drop's cell has all eight neighbors.
const columns = (tower.width / reach).to_int_clamped() + 3
const rows = (tower.height / reach).to_int_clamped() + 3

// `closeness` falls from 1, for drops in the same place, to 0 at `reach`. `x` and `y` give the
// direction from the first drop to the second.
pub data Pair { first: Int, second: Int, closeness: F64, x: F64, y: F64 }

// Glued ink is in the way of other ink, so it can make a dam. A stain or a puff of soot isn't.
fn takes_up_space(drop: Drop) -> Bool { drop.form is :wet | :tacky | :glued | :foam }

fn cell_of(drop: Drop) -> Int {
  column = (drop.x / reach).to_int_clamped(0, columns - 3)
  row = (drop.y / reach).to_int_clamped(0, rows - 3)
  (row + 1) * columns + column + 1
}

const end_of_chain = -1

// Each cell has a chain of the drops in it. A drop is compared with those that are already in the
// grid, and then joins them, so each pair is found once.
pub fn pairs(drops: [Drop]) -> List<Pair> {
  var found = List<Pair>()
  var latest = List.filled(columns * rows, end_of_chain)
  var earlier = List.filled(drops.size, end_of_chain)
  for index, drop in drops {
    if not takes_up_space(drop) { continue }
    cell = cell_of(drop)
    for row in -1..=1 {
      for column in -1..=1 {
        var other = latest[cell + row * columns + column]
        while other != end_of_chain {
          if pair_of(drops, other, index) is some(pair) { found.push(pair) }
          other = earlier[other]
        }
      }
    }

    earlier[index] = latest[cell]
    latest[cell] = index
  }

  found
}

fn pair_of(drops: [Drop], first: Int, second: Int) -> Pair? {
  (dx, dy) = (drops[second].x - drops[first].x, drops[second].y - drops[first].y)
  squared = dx * dx + dy * dy
  if squared >= reach * reach { return none }

  // Bubbles crowd each other, but slip up through liquid.
  if (drops[first].form == :foam) != (drops[second].form == :foam) { return none }

  // Drops in the very same place have no direction between them, and need one to part by.
  if squared < 0.0001 {
    return Pair { first, second, closeness: 1.0, x: 0.8, y: 0.6 }
  }

  distance = squared.sqrt()
  Pair { first, second, closeness: 1.0 - distance / reach, x: dx / distance, y: dy / distance }
}

test "the grid finds the same pairs as comparing every two drops" (places: List<(u8, u8)>) {
  (left, top) = each((0.0, 660.0), (400.0, 0.0), (448.0, 660.0))
  drops = places.filter_map(((x, y)) => Drop.at(left + F64(x) / 4.0, top + F64(y) / 4.0))
  var expected = List<(Int, Int)>()
  for first in 0..drops.size {
    for second in first + 1..drops.size {
      other = drops[second]
      if drops[first].is_within(reach, other.x, other.y) { expected.push((first, second)) }
    }
  }

  expect pairs(drops).map(pair => (pair.first, pair.second)).sorted() == expected
}
