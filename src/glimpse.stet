// What a dish shows of its scene without being washed, for "look at".
import ./clock { Tick }
import ./evening { Dish }
import ./guests { Acquaintance, Seat }
import ./narrator { Narrator }

// Only the story may introduce a guest, so those that the reader hasn't met are just counted.
pub data Glimpse { known: List<Acquaintance>, unmet: Int, tick: Tick }

pub fn of(teller: Narrator, dish: Dish) -> Glimpse {
  // Nobody is named before being introduced, or by another guest's name.
  claim every guest in result.known {
    teller.company.has_met(guest.seat) and teller.company.is_true_of_guest(guest)
  }

  // The guests who are named are just those in the scene who have been met.
  claim every seat: Seat {
    result.known.any(guest => guest.seat == seat)
      == (teller.evening.is_named_in(dish, seat) and teller.company.has_met(seat))
  }

  // They keep the scene's order, and the rest of its guests are counted.
  claim result.known.map(guest => guest.seat)
    == teller.evening.cast(dish).filter(seat => teller.company.has_met(seat))
  claim result.unmet == teller.evening.cast(dish).count(seat => not teller.company.has_met(seat))

  // This is the time that `Narrator.wash` gives the scene's lead-in.
  claim result.tick == teller.evening.sink[dish].tick

  cast = teller.evening.cast(dish)
  met = teller.company.acquaintances()
  known = cast.filter_map(seat => met.first_where(guest => guest.seat == seat))
  Glimpse { known, unmet: cast.size - known.size, tick: teller.evening.sink[dish].tick }
}
