// The title, and how the job is going.
import ./rules/news { News }
import ./rules/tower { room_count }
import ./sandbox

live latest = news.latest(sandbox.game.world.darkness, sandbox.game.world.windows)

pub view Report() {
  <header class="slip report">
    <h1>"Mopping Up " <em>"the Dark"</em></h1>
    <div class="bulletin">
      <p class="news">{@latest.line}</p>
      for other in News.all {
        <p class="room-for-news" data-line={other.line}></p>
      }
      <Totals/>
    </div>
    <p class="score"><strong>"{sandbox.rooms_lit}"</strong> " of {room_count} rooms lit"</p>
    <Ledger/>
  </header>
}

// These show wherever the ledger doesn't.
view Totals() {
  <p class="totals">
    <span><b>{sandbox.tally.in_tower().with_commas()}</b> " in the tower"</span>
    <span><b>{sandbox.tally.sky.with_commas()}</b> " in the sky"</span>
  </p>
}

view Ledger() {
  tally = sandbox.tally

  <dl class="ledger" aria-label="Drops of darkness">
    <Entry label="Wet ink" drops={tally.wet}/>
    <Entry label="Dried on" drops={tally.dried}/>
    <Entry label="Foam" drops={tally.foam}/>
    <Entry label="Waxed down" drops={tally.waxed}/>
    <Entry label="Embers and soot" drops={tally.soot}/>
    <Entry label="On the staff" drops={tally.on_staff}/>
    <Entry label="Night sky" drops={tally.sky}/>
    <Entry label="Drops of dark" drops={tally.total()}/>
  </dl>
}

view Entry(label: Str, drops: Int) {
  <div class.nil={drops == 0}><dt>{label}</dt><dd>{drops.with_commas()}</dd></div>
}
