// The last few drops, which are hard to find unless they're ringed.
import ./drop { Drop }
import ./light
import ./tower

const few_for_a_room = 5
const few_for_the_tower = 20

spec fn is_one_of_five(drop: Drop, drops: [Drop]) -> Bool {
  room = tower.room_at(drop.x, drop.y) else return false
  drops.count(other => light.is_in(other, room)) <= 5
}

pub fn last(drops: [Drop]) -> List<Drop> {
  claim identical(result, drops.filter(drop => drops.size <= 20 or is_one_of_five(drop, drops)))

  ink = light.ink_by_room(drops)
  drops.filter(drop => {
    drops.size <= few_for_the_tower
      or (tower.room_at(drop.x, drop.y) is some(room) and ink[room] <= few_for_a_room)
  })
}
