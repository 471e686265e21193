// The story as it's printed: an opening, a section for each dish, and a closing.
import ./evening { Dish, Evening }
import ./narrator { Narrator, Passage }
import ./page

// The same story as a session that washes these dishes, with nothing else.
pub fn whole(number: Int, order: [Dish]) -> List<Text> {
  var teller = Narrator(Evening(number))
  var lines = opening(number, teller)
  for dish in order {
    lines += section(teller.wash(dish) else panic("an order has each dish at most once"))
  }

  lines + closing(edit teller)
}

pub fn opening(number: Int, teller: Narrator) -> List<Text> {
  ["WASHING UP AFTERWARD", "Evening {number}", ""] + page.prose([teller.prologue()])
}

pub fn section(passage: Passage) -> List<Text> {
  page.section([passage.at_sink, passage.scene] + passage.remarks)
}

pub fn closing(edit teller: Narrator) -> List<Text> { page.section(teller.epilogue()) }
