// The title, and how the job is going.
import ./figures
import ./rules/drop { ticks_per_second }
import ./rules/game { Attempt }
import ./rules/goal { Rooms }
import ./rules/news { News }
import ./rules/tower { room_count }
import ./sandbox

// The clock turns red for these, and stays red in overtime.
const last_ticks = 10 * ticks_per_second

live latest = news.latest(sandbox.game.world.darkness, sandbox.game.world.windows)

pub view Report() {
  <header class="slip report" class.on-shift={sandbox.shift is not none}>
    if sandbox.attempt is some(attempt) {
      <h1><em>{attempt.shift.terms.title}</em></h1>
      <p class="clock" class.nearly-up={attempt.ticks_left() <= last_ticks} role="timer">
        if attempt.ticks_of_overtime() is some(ticks) {
          {figures.overtime(ticks)}
        } else {
          {figures.clock(attempt.ticks_left())}
        }
      </p>
    } else {
      <h1>"Mopping Up " <em>"the Dark"</em></h1>
    }
    <div class="bulletin">
      if sandbox.attempt is some(attempt) {
        <Job attempt={attempt}/>
      } else {
        <p class="news">{@latest.line}</p>
        for other in News.all {
          <p class="room-for-news" data-line={other.line}></p>
        }
      }
      <Totals/>
    </div>
    <p class="score"><strong>"{sandbox.rooms_lit}"</strong> " of {room_count} rooms lit"</p>
    <Ledger/>
  </header>
}

// A shift gets none of the news, whose advice may be to use what the shift doesn't allow.
view Job(attempt: Attempt) {
  goal = attempt.shift.terms.goal

  <div class="job">
    <p class="news">
      if attempt.phase == :in_overtime and sandbox.shortage is some(line) {
        {line}
      } else {
        {goal.line}
      }
    </p>
    <p class="room-for-news" data-line={goal.line}></p>
    if attempt.shift.terms.shortage is some(line) {
      <p class="room-for-news" data-line={line}></p>
    }
    match goal {
      :spotless => <p class="progress">
        "{sandbox.tally.in_tower().with_noun("drop", "drops")} to go"
      </p>
      :marked_rooms_unlit => {
        Rooms { marked, marked_unlit, others, others_lit } = goal.count_rooms(sandbox.brightness)
        <p class="progress">"{marked_unlit} of {marked} unlit, {others_lit} of {others} lit"</p>
        <p class="progress">"Held for {figures.time_held(attempt.ticks_held)}"</p>
      }
    }
  </div>
}

// These show wherever the ledger doesn't.
view Totals() {
  <p class="totals">
    <span><b>{sandbox.tally.in_tower().with_commas()}</b> " in the tower"</span>
    <span><b>{sandbox.tally.sky.with_commas()}</b> " in the sky"</span>
  </p>
}

view Ledger() {
  tally = sandbox.tally

  <dl class="ledger" aria-label="Drops of darkness">
    <Entry label="Wet ink" drops={tally.wet}/>
    <Entry label="Dried on" drops={tally.dried}/>
    <Entry label="Foam" drops={tally.foam}/>
    <Entry label="Waxed down" drops={tally.waxed}/>
    <Entry label="Embers and soot" drops={tally.soot}/>
    <Entry label="On the staff" drops={tally.on_staff}/>
    <Entry label="Night sky" drops={tally.sky}/>
    <Entry label="Drops of dark" drops={tally.total()}/>
  </dl>
}

view Entry(label: Str, drops: Int) {
  <div class.nil={drops == 0}><dt>{label}</dt><dd>{drops.with_commas()}</dd></div>
}
