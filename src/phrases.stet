// Wording that the story and the replies share.
import ./evening { Dish, Evening }

// As in "the ladle, the sugar bowl and the cracked glass".
pub fn dish_series(party: Evening, dishes: [Dish]) -> Text {
  require not dishes.is_empty()

  series(dishes.map(dish => "the {party.name_of(dish)}"))
}

// As in "Felix, Odile and Lorcan".
pub fn series(names: [Text]) -> Text {
  require not names.is_empty()

  last = names.size - 1
  if last == 0 { names[0] } else { "{names[..last].join(", ")} and {names[last]}" }
}
