// What the crew have to say for themselves.
import ./dice { Dice }
import ./person { Activity, Person, Role }

const remark_ticks = 170
const ticks_between_remarks = 70

pub data Remark { speaker: Int, words: Text, age: Int = 0 }

table lines(role: Role, activity: Activity) -> List<Text> {
  :cleaner    | :walking   => ["Nearly done!", "Just a smudge.", "Five minutes, tops.", "Leave it to me."]
  :cleaner    | :heaving   => ["Hup!", "Out you go.", "Is that one open?"]
  :cleaner    | :scrubbing => ["Elbow grease.", "Last Tuesday’s, this."]
  :cleaner    | :admiring  => ["Spotless.", "That’ll stay clean.", "You could eat off that."]
  :cleaner    | :skidding  => ["Under control!", "Wet floooor!", "Shortcut!"]
  :cleaner    | :rising    => ["Meant to do that.", "I’m fine!", "Ceiling’s clean."]
  :cleaner    | :stuck     => ["Lovely finish.", "I’ll do this bit, then."]
  :cleaner    | :dangling  => ["A promotion!", "I hadn’t finished."]
  :cleaner    | :cheering  => ["Never in doubt!", "Same time tomorrow?", "Bit dark out."]
  :supervisor | :walking   => ["All on schedule.", "Carry on."]
  :supervisor | :admiring  => ["Missed a bit.", "Whose footprints are these?", "Adequate."]
  :supervisor | :rising    => ["Nobody saw that.", "Floor inspected."]
  :supervisor | :stuck     => ["I shall supervise from here.", "This was a new suit."]
  :supervisor | :dangling  => ["This is going in my report."]
  :supervisor | :cheering  => ["All my own work."]
  _           | _          => []
}

// How likely someone is to speak up in this tick. They do so as they start something, or now and
// then as they walk.
fn urge(person: Person) -> F64 {
  if person.activity == :walking { return 0.0007 }
  if person.activity is :stuck | :dangling { return 0.1 }
  if person.ticks != 1 { return 0.0 }
  if person.activity is :scrubbing | :cheering { 0.05 } else { 0.5 }
}

pub fn advance(edit remarks: List<Remark>, people: [Person], edit dice: Dice) {
  for edit remark in remarks { remark.age += 1 }
  remarks.retain(remark => remark.age < remark_ticks)
  if remarks.any(remark => remark.age < ticks_between_remarks) { return }

  // The supervisor is last in the list, and has first say.
  for speaker, person in reverse people {
    if not dice.chance(urge(person)) { continue }
    if remarks.any(remark => people[remark.speaker].floor() == person.floor()) { continue }
    choices = lines(person.role, person.activity)
    words = choices.get(dice.between(0.0, F64(choices.size)).to_int_clamped()) else continue
    return remarks.push(Remark { speaker, words })
  }
}
