// What the player is doing, from a press until it's let go.
import ./props
import ./supplies { Supply }

pub table Tool | pours: Supply? | drops: props.Kind? {
  water        | :water         | none
  soap         | :soap          | none
  wax          | :wax           | none
  lamp         | none           | :lamp
}

pub data Hand { tool: Tool, x: F64, y: F64 }
