// Sums up the washing. `told` is always the dishes that were washed, in order.
import ./evening { Dish, Evening, dish_count }
import ./phrases
import ./plot { Part }
import ./themes { Theme }

pub fn summary(evening: Evening, told: [Dish]) -> Text {
  if told.is_empty() {
    return "You look at the sink. Whatever happened tonight, it can soak."
  }

  if told.size < dish_count { return left_to_soak(evening, told) }

  ticks = told.map(dish => evening.sink[dish].tick)
  direction = if ticks.is_sorted() {
    " You have washed the evening in exactly the order that it happened, like a policeman."
  } else if ticks.reversed().is_sorted() {
    " You have washed the evening exactly backward, and your guests are just arriving."
  } else {
    ""
  }

  "The sink is empty.{direction} {verdict(mysteries(evening, told).size)}"
}

// There are eight clues, and this many of them were washed ahead of their secrets.
table verdict(mysteries: Int) -> Str {
  0     => """
    You knew the reason for everything before you saw it. It has been like watching people you love
    cross an icy street.
    """
  1..=3 => """
    Mostly you knew more than the people at the table did, and could only stand there in your rubber
    gloves, wishing them luck.
    """
  4..=5 => """
    Some of it you saw coming and some of it you did not, which is about as well as anybody knows
    their friends.
    """
  else  => """
    You have been the last to know nearly everything, in your own home. It has made for a much
    better party than the one you went to.
    """
}

fn left_to_soak(evening: Evening, told: [Dish]) -> Text {
  left = if told.size == dish_count - 1 { "the last dish" } else { "the rest" }
  unsolved = mysteries(evening, told).filter(dish => not has_secret(evening, told, dish))
  "You leave {left} to soak. " + match unsolved {
    [] if told.all(dish => is_plot_finished(evening, told, dish)) =>
      "You have no questions, and would like to keep it that way."
    [] => "There is more to what you have found out, but it will keep."
    else => "You will lie awake over {phrases.dish_series(evening, unsolved)}."
  }
}

// The dishes that were washed while their secrets were unknown.
fn mysteries(evening: Evening, told: [Dish]) -> List<Dish> {
  var found = List<Dish>()
  for index, dish in told {
    if not has_secret(evening, told[..index + 1], dish) { found.push(dish) }
  }

  found
}

fn has_secret(evening: Evening, told: [Dish], dish: Dish) -> Bool {
  has_part(evening, told, evening.sink[dish].theme, :secret)
}

fn has_part(evening: Evening, told: [Dish], theme: Theme, part: Part) -> Bool {
  told.any(dish => evening.sink[dish].theme == theme and evening.sink[dish].part == part)
}

fn is_plot_finished(evening: Evening, told: [Dish], dish: Dish) -> Bool {
  Part.all.all(part => has_part(evening, told, evening.sink[dish].theme, part))
}

// The last dish that finished a plot, whose afterword ends the story.
pub fn last_to_finish_a_plot(evening: Evening, told: [Dish]) -> Dish? {
  told.last_where(dish => is_plot_finished(evening, told, dish))
}
