// Follows the evening from the scene that was told last, for "later" and "earlier".
import ./evening { Dish, Evening }

pub type Direction = earlier | later

// Returns the nearest dirty dish in that direction. With nothing washed, they all lie that way.
pub fn next_dish(party: Evening, washed: [Dish], direction: Direction) -> Dish? {
  from = washed.last().map(last => party.sink[last].tick)
  choices = evening.dishes.filter(dish => not washed.has(dish))
  match direction {
    :later => choices
      .filter(dish => from is not some(now) or party.sink[dish].tick > now)
      .min_by(dish => party.sink[dish].tick)
    :earlier => choices
      .filter(dish => from is not some(now) or party.sink[dish].tick < now)
      .max_by(dish => party.sink[dish].tick)
  }
}
