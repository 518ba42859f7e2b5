// What the player is doing, from a press until it's let go.
import ./supplies { Supply }

pub table Tool | pours: Supply? {
  water        | :water
  soap         | :soap
  wax          | :wax
}

pub data Hand { tool: Tool, x: F64, y: F64 }
