// What the reader has been told. It all follows from `washed`, which is the dishes that have been
// washed, in order.
import ./clock { Tick }
import ./evening { Dish, Evening }
import ./plot { Part }
import ./themes { Theme }

// The times of the scenes, in the order of telling.
pub fn ticks(party: Evening, washed: [Dish]) -> List<Tick> {
  washed.map(dish => party.sink[dish].tick)
}

// The parts of this plot, in the order of telling.
pub fn parts(party: Evening, washed: [Dish], theme: Theme) -> List<Part> {
  washed.filter(dish => party.sink[dish].theme == theme).map(dish => party.sink[dish].part)
}

// The dish that told this plot's secret, or none if it's still in the sink.
pub fn secret(party: Evening, washed: [Dish], theme: Theme) -> Dish? {
  dish_with(party, washed, theme, :secret)
}

pub fn has_whole_plot(party: Evening, washed: [Dish], theme: Theme) -> Bool {
  Part.all.all(part => dish_with(party, washed, theme, part) is not none)
}

fn dish_with(party: Evening, washed: [Dish], theme: Theme, part: Part) -> Dish? {
  washed.first_where(dish => party.sink[dish].theme == theme and party.sink[dish].part == part)
}
