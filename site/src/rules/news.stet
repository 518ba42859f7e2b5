// What the report says about how the job is going.
import ./darkness { Darkness }
import ./drop { Drop }
import ./light
import ./tally { Tally }
import ./tower
import ./windows { Windows }

pub table News  | line: Str {
  spotless      | "Spotless. All of the dark is outside, being the night."
  shut_in       | "The dark has nowhere to go. Press a red window to let it out."
  too_low       | "Some of the dark is below every open window. Open a lower one, or raise it with soap."
  between_rooms | "Every room is lit, but there’s still dark on the stairs or in the lift shaft."
  drying        | "It’s drying on. Water lifts a stain, and a desk lamp burns one."
  mopping       | "A room lights up when its last drop is gone. Pour in some help."
}

spec fn is_below(drop: Drop, opening: tower.Opening) -> Bool {
  opening.facing == :up or tower.floor_at(drop.y) < tower.floor_at(opening.area.bottom)
}

spec fn is_stranded(drop: Drop, windows: Windows) -> Bool {
  drop.form is not :foam | :soot
    and (every window in 0..tower.window_count {
      if windows.is_open[window] { is_below(drop, tower.openings[window]) }
    })
}

pub fn latest(dark: Darkness, windows: Windows) -> News {
  spec can_drain = not dark.drops.is_empty() and windows.is_open.has(true)
  spec has_stranded = any drop in dark.drops { is_stranded(drop, windows) }
  spec are_all_lit = every level in light.by_room(dark) { level == light.fully_lit }
  claim (result == :spotless) == dark.drops.is_empty()
  claim (result == :shut_in) == (not dark.drops.is_empty() and not windows.is_open.has(true))
  claim (result == :too_low) == (can_drain and has_stranded)
  claim (result == :between_rooms) == (can_drain and not has_stranded and are_all_lit)

  // Nobody is told to open a lower window when there's none lower.
  claim if windows.is_open[0] or windows.is_open[1] { result != :too_low }

  tally = Tally(dark)
  if tally.sky == tally.total() { return :spotless }
  lowest = windows.lowest_open_floor() else return :shut_in
  if dark.drops.any(drop => not drop.form.is_airborne and tower.floor_at(drop.y) < lowest) {
    return :too_low
  }

  if dark.drops.all(drop => tower.room_at(drop.x, drop.y) is none) { return :between_rooms }
  if tally.dried > tally.wet { :drying } else { :mopping }
}
