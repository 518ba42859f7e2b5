// Keeps the best times in the browser. Each shift has its own key, so that rubbish under one, or
// another tab's win of it, can't cost another its time.
import storage
import ./rules/best_times { BestTimes }
import ./rules/game { Attempt }
import ./rules/shift { Shift }

const key_prefix = "best-time/"

// This also has any times that the browser wouldn't save.
pub var best = with_saved(BestTimes())

live other_tabs = storage.watch(key_prefix, on.outside_change: @best = with_saved(@best))

fn key(job: Shift) -> Text { "{key_prefix}{job.name}" }

fn with_saved(take known: BestTimes) -> BestTimes {
  var times = known
  for job in Shift.all {
    if Storage.get(:local, key(job)) is some(text) { times.add_saved(job, text) }
  }

  times
}

pub fn add(attempt: Attempt) {
  // Only a win saves anything, and only under its own shift's key.
  claim before Storage.set(_, written, _) {
    attempt.phase == :won and written == key(attempt.shift)
  }

  if attempt.phase != :won { return }

  // A tab that's frozen doesn't hear of another's win, so look again before writing over it.
  @best = with_saved(@best)
  @best.add_result(attempt)
  ticks = @best.of(attempt.shift) else panic("a shift that has been won has a best time")
  _ = Storage.set(:local, key(attempt.shift), best_times.to_text(ticks))
}
