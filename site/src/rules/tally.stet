// Where all the darkness is, as the page lists it.
import ./darkness { Darkness }

pub data Tally {
  wet: Int = 0,
  dried: Int = 0,
  foam: Int = 0,
  soot: Int = 0,
  waxed: Int = 0,
  on_staff: Int = 0,
  sky: Int = 0,
}

pub fn Tally.in_tower(self) -> Int { @wet + @dried + @foam + @soot + @waxed + @on_staff }
pub fn Tally.total(self) -> Int { @in_tower() + @sky }

pub fn Tally.new(dark: Darkness) -> Tally {
  // No drop is left off the list, or counted twice.
  claim result.total() == darkness.total
  claim result.in_tower() == dark.drops.size

  // Each heading has the drops that are in its forms.
  claim result.wet == dark.drops.count(drop => drop.form == :wet)
  claim result.dried == dark.drops.count(drop => drop.form == :dried)
  claim result.foam == dark.drops.count(drop => drop.form == :foam)
  claim result.soot == dark.drops.count(drop => drop.form is :smoldering | :soot)
  claim result.waxed == dark.drops.count(drop => drop.form is :tacky | :glued)
  claim result.on_staff == dark.drops.count(drop => drop.form is :on_shoes | :on_clothes)

  // The page says "Spotless" by this test.
  claim (result.sky == result.total()) == dark.drops.is_empty()

  var tally = Tally { sky: dark.sky.darkness() }
  for counted, drop in dark.drops {
    invariant tally.total() == dark.sky.darkness() + counted

    match drop.form {
      :wet => tally.wet += 1
      :dried => tally.dried += 1
      :foam => tally.foam += 1
      :smoldering | :soot => tally.soot += 1
      :tacky | :glued => tally.waxed += 1
      :on_shoes | :on_clothes => tally.on_staff += 1
    }
  }

  tally
}
