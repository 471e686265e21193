test "a number always gives the same evening" (number: Int) {
  expect Evening(number) == Evening(number)
}

test "the sink has each part of each plot once, each at its own time in its course" (number: Int) {
  evening = Evening(number)
  expect Set.of(evening.sink.map(scene => (scene.theme, scene.part))).size == dish_count
  expect Set.of(evening.sink.map(scene => scene.tick)).size == dish_count
  for dish, scene in evening.sink {
    expect clock.course_at(scene.tick) == evening.beat(dish).course
  }
}

test "nothing in a course comes before its arrival, or after guests have gone home" (number: Int) {
  evening = Evening(number)
  for dish, scene in evening.sink {
    beat = evening.beat(dish)
    others =
      evening.sink.filter(other => other != scene and clock.course_at(other.tick) == beat.course)
    match beat.placing {
      :first => expect others.all(other => other.tick > scene.tick)
      :last => expect others.all(other => other.tick < scene.tick)
      :anywhere => {}
    }
  }
}

test "habits and backdrops are on the timeline just where a scene shows them" (number: Int) {
  evening = Evening(number)
  for dish, scene in evening.sink {
    action = evening.beat(dish).action
    for seat, habit in evening.habits {
      expect habit.ticks.has(scene.tick) == (action.contains("<habit>") and seat == scene.theme.a)
    }

    noticed = evening.backdrops.count(backdrop => backdrop.noticed.has(scene.tick))
    expect noticed == action.count("<backdrop>")
  }
}

test "every sink has a cracked glass and an untouched plate" (number: Int) {
  evening = Evening(number)
  dishes = List.filled_by(dish_count, dish => evening.beat(dish).dish)
  expect dishes.has("cracked glass") and dishes.has("untouched plate")
}

test "every plot turns up in some evening" {
  evenings = List.filled_by(40, number => Evening(number))
  for theme in Theme.all {
    for plot in theme.plots() {
      expect evenings.any(evening => evening.strand(theme).plot == plot)
    }
  }
}

test "the first dish in the sink may be from any time in the evening" {
  courses = Set.of(List.filled_by(100, number => Evening(number).beat(0).course))
  expect courses.size >= 5
}

// Whether, in this evening, the first dish's scene happened before the second's.
fn comes_before(number: Int, one: Str, other: Str) -> Bool {
  evening = Evening(number)
  [first, second] = [one, other].map(name => {
    dishes.first_where(dish => evening.beat(dish).dish == name) else panic("it's in the sink")
  }) else panic("there are two")

  evening.sink[first].tick < evening.sink[second].tick
}

test "the coffee is poured before a cup of it goes cold" {
  expect comes_before(32, "good coffee pot", "cold cup of coffee")
}

test "a guest sees the dessert arrive before sitting over it" {
  expect comes_before(36, "bent fork", "serving spoon")
}

test "a guest lends the bus fare before going home" {
  expect comes_before(87, "mustard pot", "ladle")
}

test "a scene's cast is the guests that it names, each once" (number: Int) {
  evening = Evening(number)
  for dish in dishes {
    for seat in 0..guest_count {
      times = evening.cast(dish).count(other => other == seat)
      expect times == if evening.is_named_in(dish, seat) { 1 } else { 0 }
    }
  }
}
