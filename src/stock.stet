// Takes stock of what the reader has been told, for "rack" and "who".
import ./evening { Dish, Evening, Scene }
import ./guests { Seat }
import ./narrator { Narrator }
import ./told

pub type Standing = secret | explained(by: Dish) | unexplained(question: Text)
pub data Entry { dish: Dish, standing: Standing }

// The washed dishes, by time.
pub fn rack(teller: Narrator) -> List<Entry> {
  claim every dish: Dish {
    result.any(entry => entry.dish == dish) == teller.washed.has(dish)
  }

  claim result.size == teller.washed.size
  claim result.map(entry => teller.evening.sink[entry.dish].tick).is_sorted()
  claim every entry in result { is_fair(teller, entry.dish, entry.standing) }

  by_time(teller.evening, teller.washed)
    .map(dish => Entry { dish, standing: standing_of(teller, dish) })
}

// A dish is only explained by its own secret, once that has been read. Until then it has only words
// that the narrator said when it was washed.
spec fn is_fair(teller: Narrator, dish: Dish, standing: Standing) -> Bool {
  sink = teller.evening.sink
  match standing {
    :secret => sink[dish].part == :secret
    :explained(by) => by != dish and teller.washed.has(by) and is_secret_of(sink[by], sink[dish])
    :unexplained(question) => not (any other in teller.washed {
      is_secret_of(sink[other], sink[dish])
    })
      and any turn, other in teller.washed {
        other == dish and teller.passages[turn].remarks.first() == question
      }
  }
}

spec fn is_secret_of(secret: Scene, clue: Scene) -> Bool {
  secret.part == :secret and secret.theme == clue.theme
}

fn standing_of(teller: Narrator, dish: Dish) -> Standing {
  scene = teller.evening.sink[dish]
  if scene.part == :secret { return :secret }
  secret = told.secret(teller.evening, teller.washed, scene.theme)
  if secret is some(other) { return :explained(other) }

  // This clue came before its secret, so the first remark on it was the question. A wrong guess has
  // a paragraph of its own.
  turn = teller.washed.find(dish) else panic("the rack has only washed dishes")
  :unexplained(teller.passages[turn].remarks[0])
}

// The washed dishes whose scenes name this guest, by time.
pub fn remembering(party: Evening, washed: [Dish], seat: Seat) -> List<Dish> {
  claim every dish: Dish {
    result.has(dish) == (washed.has(dish) and party.is_named_in(dish, seat))
  }

  claim result.map(dish => party.sink[dish].tick).is_sorted()

  by_time(party, washed).filter(dish => party.is_named_in(dish, seat))
}

fn by_time(party: Evening, washed: [Dish]) -> List<Dish> {
  washed.sorted_by(dish => party.sink[dish].tick)
}
