// The conversation with the reader: a line comes in, its command is run, and whole lines go out.
import random
import ./evening { Dish, Evening }
import ./follow { Direction }
import ./glimpse
import ./guests { Acquaintance }
import ./narrator { Narrator }
import ./replies
import ./request
import ./stock
import ./story

pub type Session {
  number: Int,
  narrator: Narrator,
  vocabulary: List<Text>,  // each dish's name, for reading a line
  rng: random.Rng,         // for "any"
  pub readonly is_over: Bool = false,
}

pub fn Session.new(number: Int) -> Session {
  party = Evening(number)
  vocabulary = evening.dishes.map(dish => Text(party.name_of(dish)))
  Session { number, narrator: Narrator(party), vocabulary, rng: random.stream(number, 1) }
}

pub fn Session.begin(self) -> List<Text> {
  story.opening(@number, @narrator) + @show_sink() + replies.help()
}

pub fn Session.respond(edit self, line: Str) -> List<Text> {
  require not @is_over

  // Asking and looking change nothing, not even what "any" will pick. Nor does any line that washes
  // nothing.
  claim if request.interpret returned :rack | :who(_) | :look | :look_at(_) {
    identical(self, old self)
  }

  claim if @narrator.washed == old @narrator.washed and not @is_over { identical(self, old self) }

  // Every name that the reader doesn't know gets the same reply, whether or not it's a guest's.
  claim if guests.Company.recognize returned none {
    result == replies.stranger() and identical(self, old self)
  }

  party = @narrator.evening
  match request.interpret(line, @vocabulary, @narrator.washed) {
    :wash(dish) => @wash(dish)
    :any => @wash(@rng.choice(@narrator.dirty()) else panic("the last dish ends the session"))
    :follow(direction, none) => @follow(direction, none)
    :follow(direction, some(name)) =>
      @follow(direction, @narrator.company.recognize(name) else return replies.stranger())
    :perhaps(dish) => replies.if_you_mean(party, dish)
    :which_of(dishes) => replies.which_one(party, dishes)
    :rack => replies.rack(party, stock.rack(@narrator))
    :who(none) => @everybody()
    :who(some(name)) => @reminder(@narrator.company.recognize(name) else return replies.stranger())
    :look => @show_sink()
    :look_at(dishes) => dishes.flat_map(dish => @look_at(dish))
    :help => replies.help()
    :quit => @end()
    :unknown => replies.nothing_like_that()
  }
}

pub fn Session.end(edit self) -> List<Text> {
  @is_over = true
  lines = story.closing(edit @narrator)
  if @narrator.washed.is_empty() { return lines }
  lines + replies.how_to_reread(@number, @narrator.washed)
}

fn Session.wash(edit self, dish: Dish) -> List<Text> {
  passage = @narrator.wash(dish) else return replies.already_washed(@narrator.evening, dish)
  lines = story.section(passage)
  lines + if @narrator.dirty().is_empty() { @end() } else { @show_sink() }
}

fn Session.show_sink(self) -> List<Text> { replies.sink(@narrator.evening, @narrator.dirty()) }

fn Session.look_at(self, dish: Dish) -> List<Text> {
  if @narrator.washed.has(dish) { return replies.already_washed(@narrator.evening, dish) }
  replies.remembers(@narrator.evening, dish, glimpse.of(@narrator, dish))
}

fn Session.follow(edit self, direction: Direction, guest: Acquaintance?) -> List<Text> {
  // The search is made from where the story stands, and what it finds is washed.
  claim any follow.next_dish(party, washed, way, seat) returned found {
    identical(party, old @narrator.evening)
      and washed == old @narrator.washed
      and way == direction
      and seat == guest?.seat
      and @narrator.washed == if found is some(dish) { washed + [dish] } else { washed }
  }

  dish = follow.next_dish(@narrator.evening, @narrator.washed, direction, guest?.seat)
    else return replies.nothing_that_way(direction, guest)
  @wash(dish)
}

fn Session.everybody(self) -> List<Text> {
  met = @narrator.company.acquaintances()
  if met.is_empty() { return replies.nobody_yet() }
  met.flat_map(guest => @reminder(guest))
}

// A guest is only ever introduced in a scene, so some washed dish remembers them.
fn Session.reminder(self, guest: Acquaintance) -> List<Text> {
  dishes = stock.remembering(@narrator.evening, @narrator.washed, guest.seat)
  replies.reminder(@narrator.evening, guest, dishes)
}
