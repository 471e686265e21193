// Evenings, orders and guests for the tests to work with. Nothing here knows how a story is told.
import random
import ./evening { Dish, Evening, dish_count }
import ./guests { Company, guest_count }
import ./plot { Part }
import ./themes { Theme }

// How many dishes a reader washes before going to bed.
pub type Stamina = Int where 0 <= it <= dish_count

pub fn shuffled(seed: Int) -> List<Dish> {
  var order: List<Dish> = List.filled_by(dish_count, dish => dish), rng = random.new(seed)
  rng.shuffle(edit order)
  order
}

// Makes the test run once for each plot. Returns its theme, and the first evening that has it.
pub fn each_plot() -> (Theme, Int) {
  theme = each(Theme.all)
  plot = theme.plots()[each(0..theme.plots().size)]
  var number = 0
  while Evening(number).strand(theme).plot != plot { number += 1 }
  (theme, number)
}

pub fn dish_of(evening: Evening, theme: Theme, part: Part) -> Dish {
  evening.sink.find_where(scene => scene.theme == theme and scene.part == part)
    else panic("every part is in the sink")
}

pub data Person { name: Text, introduction: Text, is_woman: Bool }

// A guest's fields are private, so this asks a company of its own about them.
pub fn people_at(evening: Evening) -> List<Person> {
  var company = Company(evening.guests)
  List.filled_by(guest_count, seat => {
    introduction = company.mention(seat)
    Person { introduction, name: company.mention(seat), is_woman: company.pronouns(seat) == :she }
  })
}

pub fn names_at(evening: Evening) -> List<Text> { people_at(evening).map(person => person.name) }
