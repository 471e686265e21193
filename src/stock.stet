// Takes stock of what the reader has been told, for "who".
import ./evening { Dish, Evening }
import ./guests { Seat }

// The washed dishes whose scenes name this guest, by time.
pub fn remembering(party: Evening, washed: [Dish], seat: Seat) -> List<Dish> {
  by_time(party, washed).filter(dish => party.is_named_in(dish, seat))
}

fn by_time(party: Evening, washed: [Dish]) -> List<Dish> {
  washed.sorted_by(dish => party.sink[dish].tick)
}
