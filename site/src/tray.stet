// The supply cupboard, from which the player picks what to use.
import icons { Icon }
import widgets/shortcuts { KeyCaps, Keys }
import ./figures
import ./rules/cupboard { Cupboard }
import ./rules/hand { Tool }
import ./rules/shift { Shift }
import ./sandbox

pub table label(tool: Tool) -> Str {
  :water => "Water"
  :soap  => "Soap"
  :wax   => "Wax"
  :lamp  => "Lamp"
  :glove => "Glove"
  :peel  => "Banana"
  :night => "Night"
}

pub fn key(tool: Tool) -> Keys { "{Int(tool) + 1}" }

table advice(tool: Tool) -> Str {
  :water => "Hold to pour. Thins the dark, speeds it up, and washes off stains and wax."
  :soap  => "Hold to pour. Raises the dark into foam, which climbs the vents and bursts."
  :wax   => "Hold to pour. Floor wax glues the dark to everything. Try the supervisor."
  :lamp  => "Drop a desk lamp by dried dark to burn it to soot. Deep ink puts it out."
  :glove => "Drag a cleaner by the collar and let fly, or drag the dark to slosh it."
  :peel  => "Drop a peel in someone’s way. It has no use as a cleaning product."
  :night => "Hold to pour the sky back indoors. You can only use what you’ve thrown out."
}

fn what_is_left(job: Shift, tool: Tool, cupboard: Cupboard) -> Text {
  match cupboard.left_of(tool) {
    :unlimited => "No limit"
    :only(0) => if job.issued(tool) == :only(0) { "None" } else { "None left" }
    :only(left) => figures.amount(tool, left)
  }
}

view ToolIcon(tool: Tool) {
  match tool {
    :water => <Icon name={icons.droplets}/>
    :soap => <Icon name={icons.bubbles}/>
    :wax => <Icon name={icons.paint_bucket}/>
    :lamp => <Icon name={icons.lamp_desk}/>
    :glove => <Icon name={icons.hand}/>
    :peel => <Icon name={icons.banana}/>
    :night => <Icon name={icons.moon}/>
  }
}

pub view Tray() {
  <section class="slip tray" aria-label="Supplies">
    <div class="tools">
      for tool in Tool.all {
        <button
          class="plain tool-{tool.name}"
          aria-label={label(tool)}
          class.unavailable={not sandbox.cupboard.has(tool)}
          aria-describedby={if sandbox.shift is not none { "left-{tool.name}" } else { none }}
          aria-pressed={tool == sandbox.tool}
          on.click={sandbox.choose(tool)}
        >
          <span class="daub"><ToolIcon tool={tool}/></span>
          {label(tool)}
          if sandbox.shift is some(job) {
            <span class="left" id="left-{tool.name}">
              {what_is_left(job, tool, sandbox.cupboard)}
            </span>
          }
          <KeyCaps keys={key(tool)}/>
        </button>
      }
    </div>
    <p class="advice">
      if sandbox.cupboard.has(sandbox.tool) {
        {advice(sandbox.tool)}
      } else {
        "You have none of that. Pressing a red window is still free."
      }
    </p>
  </section>
}
