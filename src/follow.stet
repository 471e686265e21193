// Follows the evening from the scene that was told last, for "later" and "earlier".
import ./evening { Dish, Evening }
import ./guests { Seat }

pub type Direction = earlier | later

// Returns the nearest dirty dish in that direction, whose scene names the guest if one is given.
// With nothing washed, every dish lies in both directions.
pub fn next_dish(party: Evening, washed: [Dish], direction: Direction, guest: Seat?) -> Dish? {
  // It goes the way that it says, and only gives up if no dish fits.
  claim match result {
    some(dish) => fits(party, washed, direction, guest, dish)
    none => every dish: Dish { not fits(party, washed, direction, guest, dish) }
  }

  // It never passes over a dish that fits.
  claim if result is some(chosen) {
    every dish: Dish {
      not (fits(party, washed, direction, guest, dish) and lies(party, chosen, direction, dish))
    }
  }

  from = washed.last().map(last => party.sink[last].tick)
  choices = evening.dishes.filter(dish => {
    not washed.has(dish) and (guest is not some(seat) or party.is_named_in(dish, seat))
  })

  match direction {
    :later => choices
      .filter(dish => from is not some(now) or party.sink[dish].tick > now)
      .min_by(dish => party.sink[dish].tick)
    :earlier => choices
      .filter(dish => from is not some(now) or party.sink[dish].tick < now)
      .max_by(dish => party.sink[dish].tick)
  }
}

// Whether `dish` happened later than `other`, or earlier, as the direction says.
spec fn lies(party: Evening, dish: Dish, direction: Direction, other: Dish) -> Bool {
  match direction {
    :later => party.sink[dish].tick > party.sink[other].tick
    :earlier => party.sink[dish].tick < party.sink[other].tick
  }
}

spec fn fits(
  party: Evening,
  washed: [Dish],
  direction: Direction,
  guest: Seat?,
  dish: Dish,
) -> Bool {
  not washed.has(dish)
    and (if washed.last() is some(last) { lies(party, dish, direction, last) })
    and (if guest is some(seat) { party.is_named_in(dish, seat) })
}
