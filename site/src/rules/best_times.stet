// The fastest win of each shift, in ticks, and how it's written down.
import ./game { Attempt }
import ./shift { Shift }

const shift_count = Shift.all.size

pub type BestTimes { ticks: [Int?; shift_count] }

pub fn BestTimes.new() -> BestTimes { BestTimes { ticks: [none; shift_count] } }

pub fn BestTimes.of(self, job: Shift) -> Int? { @ticks[Int(job)] }

// Each shift's time is what it was, unless this one's has been beaten by `offered`.
spec fn BestTimes.follows(self, earlier: BestTimes, job: Shift, offered: Int?) -> Bool {
  every other: Shift {
    beats = other == job and offered is some(ticks) and ticks < (earlier.of(job) else ticks + 1)
    @of(other) == (if beats { offered } else { earlier.of(other) })
  }
}

// The harm to rule out is that a best time is lost or gets slower. `follows` implies this, but it
// restates the rule, so a mistake that it shared with `offer` would be caught only here.
spec fn BestTimes.is_no_worse_than(self, earlier: BestTimes) -> Bool {
  every job: Shift {
    if earlier.of(job) is some(was) { @of(job) is some(now) and now <= was }
  }
}

// Only game.stet can make an Attempt, so a win here is a real one.
pub fn BestTimes.add_result(edit self, attempt: Attempt) {
  claim @follows(old self, attempt.shift, if attempt.phase == :won { attempt.ticks } else { none })
  claim @is_no_worse_than(old self)

  if attempt.phase == :won { @offer(attempt.shift, attempt.ticks) }
}

// Takes in what an earlier visit or another tab has saved.
pub fn BestTimes.add_saved(edit self, job: Shift, text: Str) {
  claim @follows(old self, job, from_text(job, text))
  claim @is_no_worse_than(old self)

  if from_text(job, text) is some(ticks) { @offer(job, ticks) }
}

fn BestTimes.offer(edit self, job: Shift, ticks: Int) {
  @ticks[Int(job)] = min(ticks, @of(job) else ticks)
}

pub fn to_text(ticks: Int) -> Text { "{ticks} ticks" }

// A time that no win could have had is rubbish too. One that's too fast would stand for ever.
pub fn from_text(job: Shift, text: Str) -> Int? {
  ticks = try (try text.strip_suffix(" ticks")).to_int()
  if ticks > 0 and job.ticks_to_hold() <= ticks <= job.deadline() { ticks } else { none }
}

test "the time of any win reads back as it was written" {
  job = each(Shift.all)
  for ticks in max(job.ticks_to_hold(), 1)..=job.deadline() {
    expect from_text(job, to_text(ticks)) == ticks
  }
}

test "rubbish isn't a time" {
  text =
    each("", "null", "700", "\{}", " ticks", "-700 ticks", "0 ticks", "599 ticks", "3601 ticks")
  expect from_text(:lights_out, text) is none
}
