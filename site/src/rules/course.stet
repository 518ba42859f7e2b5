// Which way the ink has to go.
import ./person { Person }
import ./tower
import ./windows { Windows }

// Whether this person faces a way out for their floor's ink. That's an open window, or if the floor
// has none, the stairwell or the lift shaft.
pub fn leads_out(person: Person, windows: Windows) -> Bool {
  (floor, faces_east) = (person.floor(), person.facing > 0.0)
  is_west_open = windows.is_open[tower.west_window(floor)]
  is_east_open = windows.is_open[tower.east_window(floor)]
  if is_west_open or is_east_open {
    return if faces_east { is_east_open } else { is_west_open }
  }

  // A shut lobby has no way out at all, and the crew don't let that stop them.
  if floor == 0 { return true }
  if faces_east { person.x < tower.shaft_left } else { person.x > tower.stairs_right }
}
