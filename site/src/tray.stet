// The supply cupboard, from which the player picks what to use.
import icons { Icon }
import widgets/shortcuts { KeyCaps, Keys }
import ./rules/hand { Tool }
import ./sandbox

pub table label(tool: Tool) -> Str {
  :water => "Water"
  :soap  => "Soap"
  :wax   => "Wax"
  :lamp  => "Lamp"
  :glove => "Glove"
  :peel  => "Banana"
  :night => "Night"
}

pub fn key(tool: Tool) -> Keys { "{Int(tool) + 1}" }

table advice(tool: Tool) -> Str {
  :water => "Hold to pour. Thins the dark, speeds it up, and washes off stains and wax."
  :soap  => "Hold to pour. Raises the dark into foam, which climbs the vents and bursts."
  :wax   => "Hold to pour. Floor wax glues the dark to everything. Try the supervisor."
  :lamp  => "Drop a desk lamp by dried dark to burn it to soot. Deep ink puts it out."
  :glove => "Drag a cleaner by the collar and let fly, or drag the dark to slosh it."
  :peel  => "Drop a peel in someone’s way. It has no use as a cleaning product."
  :night => "Hold to pour the sky back indoors. You can only use what you’ve thrown out."
}

view ToolIcon(tool: Tool) {
  match tool {
    :water => <Icon name={icons.droplets}/>
    :soap => <Icon name={icons.bubbles}/>
    :wax => <Icon name={icons.paint_bucket}/>
    :lamp => <Icon name={icons.lamp_desk}/>
    :glove => <Icon name={icons.hand}/>
    :peel => <Icon name={icons.banana}/>
    :night => <Icon name={icons.moon}/>
  }
}

pub view Tray() {
  <section class="slip tray" aria-label="Supplies">
    <div class="tools">
      for tool in Tool.all {
        <button
          class="plain tool-{tool.name}"
          aria-label={label(tool)}
          aria-pressed={tool == sandbox.tool}
          on.click={sandbox.choose(tool)}
        >
          <span class="daub"><ToolIcon tool={tool}/></span>
          {label(tool)}
          <KeyCaps keys={key(tool)}/>
        </button>
      }
    </div>
    <p class="advice">{advice(sandbox.tool)}</p>
  </section>
}
