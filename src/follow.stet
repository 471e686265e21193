// Follows the evening from the scene that was told last, for "later" and "earlier".
import ./evening { Dish, Evening }
import ./guests { Seat }

pub type Direction = earlier | later

// Returns the nearest dirty dish in that direction, whose scene names the guest if one is given.
// With nothing washed, every dish lies in both directions.
pub fn next_dish(party: Evening, washed: [Dish], direction: Direction, guest: Seat?) -> Dish? {
  from = washed.last().map(last => party.sink[last].tick)
  choices = evening.dishes.filter(dish => {
    not washed.has(dish) and (guest is not some(seat) or party.is_named_in(dish, seat))
  })

  match direction {
    :later => choices
      .filter(dish => from is not some(now) or party.sink[dish].tick > now)
      .min_by(dish => party.sink[dish].tick)
    :earlier => choices
      .filter(dish => from is not some(now) or party.sink[dish].tick < now)
      .max_by(dish => party.sink[dish].tick)
  }
}
