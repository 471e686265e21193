// What a dish shows of its scene without being washed, for "look at".
import ./clock { Tick }
import ./evening { Dish }
import ./guests { Acquaintance }
import ./narrator { Narrator }

// Only the story may introduce a guest, so those that the reader hasn't met are just counted.
pub data Glimpse { known: List<Acquaintance>, unmet: Int, tick: Tick }

pub fn of(teller: Narrator, dish: Dish) -> Glimpse {
  cast = teller.evening.cast(dish)
  met = teller.company.acquaintances()
  Glimpse {
    known: cast.flat_map(seat => met.filter(guest => guest.seat == seat)),
    unmet: cast.count(seat => not teller.company.has_met(seat)),
    tick: teller.evening.sink[dish].tick,
  }
}
