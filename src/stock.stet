// Takes stock of what the reader has been told, for "rack" and "who".
import ./evening { Dish, Evening }
import ./guests { Seat }
import ./narrator { Narrator }

pub type Standing = secret | explained(by: Dish) | unexplained(question: Text)
pub data Entry { dish: Dish, standing: Standing }

// The washed dishes, by time.
pub fn rack(teller: Narrator) -> List<Entry> {
  by_time(teller.evening, teller.washed)
    .map(dish => Entry { dish, standing: standing_of(teller, dish) })
}

fn standing_of(teller: Narrator, dish: Dish) -> Standing {
  sink = teller.evening.sink
  if sink[dish].part == :secret { return :secret }
  secret = teller.washed.first_where(
    other => sink[other].theme == sink[dish].theme and sink[other].part == :secret
  )
  if secret is some(other) { return :explained(other) }

  // This clue came before its secret, so the first remark on it was the question. A wrong guess has
  // a paragraph of its own.
  turn = teller.washed.find(dish) else panic("the rack has only washed dishes")
  :unexplained(teller.passages[turn].remarks[0])
}

// The washed dishes whose scenes name this guest, by time.
pub fn remembering(party: Evening, washed: [Dish], seat: Seat) -> List<Dish> {
  by_time(party, washed).filter(dish => party.is_named_in(dish, seat))
}

fn by_time(party: Evening, washed: [Dish]) -> List<Dish> {
  washed.sorted_by(dish => party.sink[dish].tick)
}
