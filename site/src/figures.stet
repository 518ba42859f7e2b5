// How times and allowances are written. Each is given in ticks, or as a count.
import ./rules/drop { ticks_per_second }

// It reads 0:00 only when there's no time at all.
pub fn clock(ticks: Int) -> Text {
  seconds = ticks.ceil_div(ticks_per_second)
  "{seconds / 60}:{(seconds % 60).zero_pad(2)}"
}

expect clock(180 * 60) == "3:00" and clock(59 * 60 + 1) == "1:00" and clock(1) == "0:01"
expect clock(0) == "0:00"
