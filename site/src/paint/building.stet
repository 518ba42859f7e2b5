// The parts of the tower that never move.
import browser
import ../rules/tower { Area, Floor, Wing, tile_size }
import ./brush { Pen, area, at }
import ./furniture

// What the ink flows in front of.
pub fn paint_back(pen: Pen) {
  for floor in 0..tower.floor_count {
    pen.fill_style = brush.white
    brush.cover(pen, tower.interior(floor).grown(tile_size))
  }

  paint_shafts(pen)
  for room in tower.rooms {
    paint_vent(pen, room)
    furniture.paint(pen, room)
  }

  for floor in 0..tower.floor_count { paint_banister(pen, floor) }
  paint_crown(pen)
}

// What holds the ink in.
pub fn paint_front(pen: Pen) {
  for floor in 0..tower.floor_count {
    paint_walls(pen, floor)
    paint_ceiling(pen, floor)
  }

  for floor in 0..tower.floor_count { paint_steps(pen, floor) }
  paint_hatch(pen)
  brush.panel(
    pen,
    area(-14.0, tower.floor_y(0), tower.width + 28.0, tile_size),
    brush.paper,
    edge: 2.0,
  )
}

fn paint_shafts(pen: Pen) {
  edges = [(tower.stairs_left, tower.stairs_right), (tower.shaft_left, tower.shaft_right)]
  for (left, right) in edges {
    shaft = Area { left, top: tile_size, right, bottom: tower.floor_y(0) }
    pen.fill_style = brush.ink_wash(0.1)
    brush.cover(pen, shaft)
    pen.fill_style = brush.ink_wash(0.6)
    brush.outline(pen, shaft, 1.2)
  }
}

fn paint_vent(pen: Pen, room: tower.Room) {
  if room.floor == tower.top_floor { return }
  duct = area(room.wing.vent_x - tile_size, room.area.top, 2.0 * tile_size, 13.0)
  pen.fill_style = brush.ink_wash(0.05)
  brush.cover(pen, Area { ..duct, bottom: room.area.bottom })
  pen.fill_style = brush.ink_wash(0.5)
  brush.outline(pen, duct, 1.0)
  for y in [duct.top + 5.0, duct.top + 9.0] {
    brush.line(pen, at(duct.left + 3.0, y), at(duct.right - 3.0, y), 0.9)
  }
}

fn paint_banister(pen: Pen, floor: Floor) {
  foot = at(tower.stairs_left + 3.0, tower.floor_y(floor))
  rise = at(68.0, -68.0)
  pen.fill_style = brush.ink_wash(0.5)
  brush.line(pen, foot + at(0.0, -16.0), foot + rise * 0.82 + at(0.0, -16.0), 1.4)
  for post in 0..5 {
    base = foot + rise * (F64(post) * 0.2)
    brush.line(pen, base, base + at(0.0, -16.0), 0.9)
  }

  for tread in tower.open_treads(floor) {
    brush.line(pen, at(tread.left, tread.top), at(tread.right + 1.0, tread.top), 2.2)
  }
}

fn paint_steps(pen: Pen, floor: Floor) {
  for step in tower.solid_steps(floor) { brush.panel(pen, step, brush.paper, edge: 1.1) }
}

// Where the top flight meets the roof. It's padlocked and isn't red, since it never opens.
fn paint_hatch(pen: Pen) {
  lid = Area { left: tower.stair_hole_left, top: 0.0, right: tower.stairs_right, bottom: tile_size }
  brush.panel(pen, lid.grown(1.5), brush.wood, edge: 1.7)
  for x in [lid.left + tile_size, lid.right - tile_size] {
    brush.line(pen, at(x, lid.top - 1.0), at(x, lid.bottom + 1.0), 0.9)
  }

  lock = area(lid.middle_x() - 3.0, lid.bottom + 2.0, 6.0, 5.0)
  brush.curve(
    pen,
    at(lock.left + 1.0, lock.top),
    at(lock.middle_x(), lock.top - 9.0),
    at(lock.right - 1.0, lock.top),
    1.6,
  )
  brush.panel(pen, lock, brush.amber, edge: 0.9)
}

fn paint_walls(pen: Pen, floor: Floor) {
  inside = tower.interior(floor)
  for number in [tower.west_window(floor), tower.east_window(floor)] {
    pane = tower.openings[number].area
    brush.panel(pen, Area { ..pane, top: inside.top, bottom: pane.top }, brush.paper, edge: 1.8)
    brush.panel(
      pen,
      Area { ..pane, top: pane.bottom, bottom: inside.bottom },
      brush.paper,
      edge: 1.8,
    )
  }
}

// Paints each run of like tiles in the slab above a floor, so the picture follows the plan.
fn paint_ceiling(pen: Pen, floor: Floor) {
  slab = tower.interior(floor).grown(tile_size)
  var start = slab.left - 4.0, x = slab.left
  while x < slab.right {
    tile = tower.tile_at(x, slab.top)
    x += tile_size
    if x < slab.right and tower.tile_at(x, slab.top) == tile { continue }

    end = if x < slab.right { x } else { x + 4.0 }
    run = area(start, slab.top, end - start, tile_size)
    if tile == :wall { brush.panel(pen, run, brush.paper, edge: 1.7) }
    if tile == :grille { paint_grille(pen, run) }
    start = x
  }
}

fn paint_grille(pen: Pen, gap: Area) {
  for bar in 0..3 {
    brush.panel(
      pen,
      area(gap.left + 2.5 + F64(bar) * 4.5, gap.top + 1.0, 2.0, 6.0),
      brush.paper,
      edge: 0.6,
    )
  }
}

// The stepped top, with its spire.
fn paint_crown(pen: Pen) {
  middle = tower.width / 2.0
  var base = 0.0
  for (width, height) in [(250.0, 20.0), (160.0, 22.0), (84.0, 24.0), (34.0, 18.0)] {
    base -= height
    tier = area(middle - width / 2.0, base, width, height)
    brush.panel(pen, tier, brush.paper, edge: 2.0)
    var x = tier.left + 8.0
    while x < tier.right - 4.0 {
      brush.curve(pen, at(x, base + 5.0), at(x, base + 9.0), at(x, tier.bottom - 3.0), 2.0)
      x += (width - 16.0) / (width / 12.0).floor()
    }
  }

  spire = brush.ribbon(
    [at(middle, base), at(middle, base - 16.0), at(middle, base - 48.0)],
    [12.0, 5.0, 1.0],
  )
  pen.fill_style = brush.paper
  pen.fill(spire)
  pen.stroke_style = brush.ink
  pen.line_width = 1.4
  pen.stroke(spire)
  pen.fill_style = brush.vermilion
  brush.curve(
    pen,
    at(middle + 1.0, base - 42.0),
    at(middle + 14.0, base - 48.0),
    at(middle + 28.0, base - 39.0),
    8.0,
  )
}
