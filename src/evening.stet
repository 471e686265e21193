// What happened at the party. An evening is settled by its number, before any dish is washed.
import random
import ./clock { Course, Tick, ticks_per_course }
import ./guests { Guests, Seat, guest_count }
import ./motifs { Backdrop, Habit }
import ./plot { Beat, Part, Plot }
import ./script { Role }
import ./themes { Theme }

pub const dish_count = 12

// A position in the sink.
pub type Dish = Int where 0 <= it < dish_count

pub const dishes: List<Dish> = List.filled_by(dish_count, dish => dish)

// The reader counts from 1.
pub fn number_of(dish: Dish) -> Int { dish + 1 }

pub fn dish_numbered(number: Int) -> Dish? {
  if 1 <= number <= dish_count { number - 1 } else { none }
}

pub data Scene { theme: Theme, part: Part, tick: Tick }
pub type Sink = List<Scene> where it.size == dish_count
pub data Menu { soup: Text, roast: Text, dessert: Text }
pub data Strand { plot: Plot, detail: Text }
type Strands = List<Strand> where it.size == Theme.all.size

pub type Evening {
  pub readonly guests: Guests,
  pub readonly menu: Menu,
  strands: Strands,                  // by theme
  pub readonly sink: Sink,           // shuffled, so that it says nothing of the timeline
  pub readonly habits: List<Habit>,  // by seat
  pub readonly backdrops: [Backdrop; 2],
}

const soups: List<Text> = ["leek soup", "onion soup", "borscht", "pumpkin soup", "minestrone"]
const roasts: List<Text> = ["lamb", "chicken", "duck", "ham"]
const desserts: List<Text> = ["trifle", "chocolate mousse", "rice pudding", "tiramisu"]

pub fn Evening.new(number: Int) -> Evening {
  var rng = random.new(number)
  invited = guests.invite(edit rng)
  menu = Menu {
    soup: pick(edit rng, soups),
    roast: pick(edit rng, roasts),
    dessert: pick(edit rng, desserts),
  }

  strands = Theme.all.map(theme => {
    plot = pick(edit rng, theme.plots())
    Strand { detail: pick(edit rng, plot.details), plot }
  })

  var scenes = schedule(edit rng, strands)
  rng.shuffle(edit scenes)
  Evening {
    guests: invited,
    menu,
    habits: deal_habits(edit rng, scenes_with("<habit>", scenes, strands)),
    backdrops: deal_backdrops(edit rng, scenes_with("<backdrop>", scenes, strands)),
    sink: scenes,
    strands,
  }
}

pub fn Evening.strand(self, theme: Theme) -> read Strand { @strands[Int(theme)] }

pub fn Evening.beat(self, dish: Dish) -> read Beat {
  @strand(@sink[dish].theme).plot.beat(@sink[dish].part)
}

pub fn Evening.name_of(self, dish: Dish) -> Str { @beat(dish).dish }

// Whether the dish's scene names this guest. A plot's guests needn't be in all of its scenes.
pub fn Evening.is_named_in(self, dish: Dish, seat: Seat) -> Bool {
  Role.all.any(role => {
    @sink[dish].theme.seat(role) == seat and script.has_name(@beat(dish).action, role)
  })
}

// The guests that the dish's scene names, in the order that it first does.
pub fn Evening.cast(self, dish: Dish) -> List<Seat> {
  claim every seat: Seat { result.has(seat) == @is_named_in(dish, seat) }
  claim every seat: Seat { result.count(other => other == seat) <= 1 }

  script.named_roles(@beat(dish).action).map(role => @sink[dish].theme.seat(role))
}

fn pick<T: Copy>(edit rng: random.Rng, choices: [T]) -> T { choices[rng.below(choices.size)] }

// Each course has a tick for each plot, so no two scenes are at the same time.
fn schedule(edit rng: random.Rng, strands: [Strand]) -> List<Scene> {
  var scenes = List<Scene>()
  for course in Course.all {
    var drawn = Theme.all
    rng.shuffle(edit drawn)
    turns = drawn.sorted_by(theme => Int(strands[Int(theme)].plot.placing_in(course)))

    // Listing the scenes as they were drawn keeps a placing from changing the dishes' numbers.
    for theme in drawn {
      turn = turns.find(theme) else panic("every theme has a turn")
      for part in Part.all {
        if strands[Int(theme)].plot.beat(part).course == course {
          scenes.push(Scene { theme, part, tick: Int(course) * ticks_per_course + turn })
        }
      }
    }
  }

  scenes
}

fn scenes_with(mark: Str, scenes: [Scene], strands: [Strand]) -> List<Scene> {
  scenes.filter(scene => strands[Int(scene.theme)].plot.beat(scene.part).action.contains(mark))
}

fn deal_habits(edit rng: random.Rng, scenes: [Scene]) -> List<Habit> {
  gestures = rng.sample(motifs.gestures, guest_count)
  List.filled_by(guest_count, seat => Habit {
    gesture: gestures[seat],
    ticks: scenes.filter(scene => scene.theme.a == seat).map(scene => scene.tick),
  })
}

// Half of the scenes notice the weather, and the rest notice the neighbors.
fn deal_backdrops(edit rng: random.Rng, scenes: [Scene]) -> [Backdrop; 2] {
  ticks = scenes.map(scene => scene.tick)
  half = ticks.size / 2
  weather = pick(edit rng, motifs.Kind.all.filter(kind => kind.is_weather))
  noise = pick(edit rng, motifs.Kind.all.filter(kind => not kind.is_weather))
  [
    Backdrop { kind: weather, is_on: motifs.spells(edit rng), noticed: ticks[..half] },
    Backdrop { kind: noise, is_on: motifs.spells(edit rng), noticed: ticks[half..] },
  ]
}
