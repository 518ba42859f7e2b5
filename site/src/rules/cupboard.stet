// What's left of each supply.
import ./drop { ticks_per_second }
import ./hand { Tool }

// An amount is in ticks for what's poured, and is a count of lamps or peels.
pub type Allowance = unlimited | only(Size)

// A press that pours costs this much at once, so that even the briefest tap shows in the tray.
pub const cost_of_a_tap = ticks_per_second / 10

const tool_count = Tool.all.size

pub type Cupboard { left: [Allowance; tool_count] }

pub fn Cupboard.new() -> Cupboard { Cupboard { left: [:unlimited; tool_count] } }

pub fn Cupboard.stocked(issued: fn(Tool) -> Allowance) -> Cupboard {
  var cupboard = Cupboard()
  for tool in Tool.all { cupboard.left[Int(tool)] = issued(tool) }
  cupboard
}

pub fn Cupboard.left_of(self, tool: Tool) -> Allowance { @left[Int(tool)] }
pub fn Cupboard.has(self, tool: Tool) -> Bool { @left_of(tool) != :only(0) }

// Returns false if there's none left. The last of a supply will do, even if it's less than this.
pub fn Cupboard.spend(edit self, tool: Tool, amount: Size) -> Bool {
  claim result == old @has(tool)
  claim @is_within(old self)
  claim if result and amount > 0 { @has_paid_for(tool, old self) }
  claim every other: Tool { other == tool or @left_of(other) == old @left_of(other) }

  :only(left) = @left_of(tool) else return true
  @left[Int(tool)] = :only(max(left - amount, 0))
  left > 0
}

pub spec fn Allowance.is_within(self, earlier: Allowance) -> Bool {
  :only(most) = earlier else return self == :unlimited
  self is :only(left) and left <= most
}

// Nothing has been topped up.
pub spec fn Cupboard.is_within(self, earlier: Cupboard) -> Bool {
  every tool: Tool { @left_of(tool).is_within(earlier.left_of(tool)) }
}

// There's less of this supply than there was, unless it has no limit.
pub spec fn Cupboard.has_paid_for(self, tool: Tool, earlier: Cupboard) -> Bool {
  :only(before) = earlier.left_of(tool) else return true
  @left_of(tool) is :only(left) and left < before
}
