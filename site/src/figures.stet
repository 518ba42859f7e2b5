// How times and allowances are written. Each is given in ticks, or as a count.
import ./rules/drop { ticks_per_second }
import ./rules/hand { Tool }

const ticks_per_tenth = ticks_per_second / 10

// It reads 0:00 only when there's no time at all.
pub fn clock(ticks: Int) -> Text {
  whole = ticks.ceil_div(ticks_per_second)
  "{whole / 60}:{(whole % 60).zero_pad(2)}"
}

expect clock(180 * 60) == "3:00" and clock(59 * 60 + 1) == "1:00" and clock(1) == "0:01"
expect clock(0) == "0:00"

// The time since the deadline, which is rounded down.
pub fn overtime(ticks: Int) -> Text { "+{clock(ticks / ticks_per_second * ticks_per_second)}" }

expect overtime(0) == "+0:00" and overtime(59) == "+0:00" and overtime(60) == "+0:01"
expect overtime(3690) == "+1:01" and overtime(100 * 3600) == "+100:00"

// How long a job took. It's rounded up, so that it never flatters.
pub fn time_taken(ticks: Int) -> Text {
  tenths = ticks.ceil_div(ticks_per_tenth)
  "{clock(tenths / 10 * ticks_per_second)}.{tenths % 10}"
}

expect time_taken(600) == "0:10.0" and time_taken(601) == "0:10.1"
expect time_taken(3599) == "1:00.0" and time_taken(4644) == "1:17.4"

fn seconds(tenths: Int) -> Text { "{tenths / 10}.{tenths % 10} s" }

// It reads ten seconds only when they're up.
pub fn time_held(ticks: Int) -> Text { seconds(ticks / ticks_per_tenth) }

expect time_held(0) == "0.0 s" and time_held(599) == "9.9 s" and time_held(600) == "10.0 s"

// What's left of a supply. It reads 0 only when there's none.
pub fn amount(tool: Tool, left: Int) -> Text {
  if tool.is_poured() { seconds(left.ceil_div(ticks_per_tenth)) } else { "{left}" }
}

expect amount(:soap, 150) == "2.5 s" and amount(:night, 1) == "0.1 s" and amount(:lamp, 30) == "30"
