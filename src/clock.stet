// The evening's timeline, and the words for moving about on it.
import ./script { Script }

// The party starts at half past seven, and has six courses of four ticks each.
const start_minute = 7 * 60 + 30
const minutes_per_tick = 10
pub const ticks_per_course = 4
pub const tick_count = 6 * ticks_per_course

pub type Tick = Int where 0 <= it < tick_count

// `subject` and `state` make a phrase with room for a word between them, as in "with the soup still
// on the table".
pub table Course | during: Str                    | subject: Str    | state: Str {
  drinks         | "over drinks"                  | "the drinks"    | "going around"
  soup           | "during the <soup>"            | "the soup"      | "on the table"
  roast          | "during the <roast>"           | "the <roast>"   | "on the table"
  dessert        | "during dessert"               | "the <dessert>" | "on the table"
  coffee         | "over coffee"                  | "the coffee"    | "going around"
  goodbyes       | "as the party was breaking up" | "the party"     | "breaking up"
}

pub fn course_at(tick: Tick) -> Course { Course.all[tick / ticks_per_course] }

// How the story gets to a scene from the one that it told last.
pub type Step = opening | later(minutes: Int) | earlier(minutes: Int)

pub fn step(from: Tick?, to: Tick) -> Step {
  require from != to
  claim (result is :opening) == (from is none)
  claim (result is :earlier(_)) == (from is some(last) and to < last)
  claim if result is :earlier(minutes) { from is some(last) and to * 10 + minutes == last * 10 }
  claim if result is :later(minutes) {
    minutes > 0 and from is some(last) and last * 10 + minutes == to * 10
  }

  last = from else return :opening
  minutes = (to - last).abs() * minutes_per_tick
  if to < last { :earlier(minutes) } else { :later(minutes) }
}

// The words that a scene begins with, as in "Half an hour earlier, over drinks,".
pub fn lead_in(from: Tick?, to: Tick) -> Script {
  // The words say which way the story goes, and are chosen for the true number of minutes.
  claim if from is some(last) {
    result.contains(if to < last { " earlier, " } else { " later, " })
  }

  claim span called == (from is not none)
  claim before span(minutes) { from is some(last) and minutes == (to - last).abs() * 10 }

  course = course_at(to)
  is_same_course = from is some(last) and course_at(last) == course
  match step(from, to) {
    :opening => "At {time_of_day(to)}, {course.during},"
    :later(minutes) if is_same_course =>
      "{span(minutes)} later, with {course.subject} still {course.state},"
    :earlier(minutes) if is_same_course =>
      "{span(minutes)} earlier, with {course.subject} already {course.state},"
    :later(minutes) => "{span(minutes)} later, {course.during},"
    :earlier(minutes) => "{span(minutes)} earlier, {course.during},"
  }
}

table span(minutes: Int) -> Str {
  10        => "Ten minutes"
  20        => "Twenty minutes"
  30        => "Half an hour"
  40        => "Forty minutes"
  50        => "Nearly an hour"
  60        => "An hour"
  70..=80   => "More than an hour"
  90        => "An hour and a half"
  100..=110 => "Nearly two hours"
  120       => "Two hours"
  130..=160 => "More than two hours"
  170       => "Nearly three hours"
  180       => "Three hours"
  else      => "More than three hours"
}

// As in "8:10".
pub fn in_figures(tick: Tick) -> Text {
  minute = minute_at(tick)
  "{minute / 60}:{(minute % 60).zero_pad(2)}"
}

fn minute_at(tick: Tick) -> Int { start_minute + tick * minutes_per_tick }

fn time_of_day(tick: Tick) -> Text {
  hours: List<Text> = ["seven", "eight", "nine", "ten", "eleven"]
  minute = minute_at(tick)
  hour = minute / 60 - 7
  match minute % 60 {
    0 => "{hours[hour]} o'clock"
    10 => "ten past {hours[hour]}"
    20 => "twenty past {hours[hour]}"
    30 => "half past {hours[hour]}"
    40 => "twenty to {hours[hour + 1]}"
    else => "ten to {hours[hour + 1]}"
  }
}
