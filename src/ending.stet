// Sums up the washing, at the end of the story.
import ./evening { Dish, Evening, dish_count }
import ./phrases
import ./told

pub fn summary(evening: Evening, washed: [Dish]) -> Text {
  if washed.is_empty() {
    return "You look at the sink. Whatever happened tonight, it can soak."
  }

  if washed.size < dish_count { return left_to_soak(evening, washed) }

  ticks = told.ticks(evening, washed)
  direction = if ticks.is_sorted() {
    " You have washed the evening in exactly the order that it happened, like a policeman."
  } else if ticks.reversed().is_sorted() {
    " You have washed the evening exactly backward, and your guests are just arriving."
  } else {
    ""
  }

  "The sink is empty.{direction} {verdict(mysteries(evening, washed).size)}"
}

// There are eight clues, and this many of them were washed ahead of their secrets.
table verdict(mysteries: Int) -> Str {
  0     => """
    You knew the reason for everything before you saw it. It has been like watching people you love
    cross an icy street.
    """
  1..=3 => """
    Mostly you knew more than the people at the table did, and could only stand there in your rubber
    gloves, wishing them luck.
    """
  4..=5 => """
    Some of it you saw coming and some of it you did not, which is about as well as anybody knows
    their friends.
    """
  else  => """
    You have been the last to know nearly everything, in your own home. It has made for a much
    better party than the one you went to.
    """
}

fn left_to_soak(evening: Evening, washed: [Dish]) -> Text {
  left = if washed.size == dish_count - 1 { "the last dish" } else { "the rest" }
  unsolved = washed.filter(dish => is_unsolved(evening, washed, dish))
  "You leave {left} to soak. " + match unsolved {
    [] if washed.all(dish => told.has_whole_plot(evening, washed, evening.sink[dish].theme)) =>
      "You have no questions, and would like to keep it that way."
    [] => "There is more to what you have found out, but it will keep."
    else => "You will lie awake over {phrases.dish_series(evening, unsolved)}."
  }
}

// The dishes that were washed while their secrets were unknown.
fn mysteries(evening: Evening, washed: [Dish]) -> List<Dish> {
  var found = List<Dish>()
  for index, dish in washed {
    if is_unsolved(evening, washed[..index + 1], dish) { found.push(dish) }
  }

  found
}

fn is_unsolved(evening: Evening, washed: [Dish], dish: Dish) -> Bool {
  told.secret(evening, washed, evening.sink[dish].theme) is none
}

// The last dish that finished a plot, whose afterword ends the story.
pub fn last_to_finish_a_plot(evening: Evening, washed: [Dish]) -> Dish? {
  washed.last_where(dish => told.has_whole_plot(evening, washed, evening.sink[dish].theme))
}
