// These tests hold what a session prints to the rest of what it prints. Keep them from using the
// narrator's records or the plain model, so that they can catch a mistake that's in both.
import ./evening { Evening }
import ./fixtures { names_at, shuffled }
import ./screen { asides, names_in, paragraphs, rack_lines }
import ./session { Session }

test "no reply gives away a dish, a guest or a remark that I haven't read" (
  number: u16,
  seed: Int,
) {
  party = Evening(number)
  names = names_at(party)
  order = shuffled(seed)
  var session = Session(number), story = ""
  for turn, dish in order {
    rack = rack_lines(session.respond("rack"))
    replies = (rack + asides(session.respond("who"))).join(" ")
    for dirty in order[turn..] { expect not replies.contains(party.beat(dirty).dish) }
    for question in rack.filter(line => line.starts_with("  ")) {
      expect story.contains(question.trim())
    }

    for unmet in names.filter(name => not story.contains(name)) {
      expect not replies.contains(unmet)
      for command in ["who", "who is", "later", "earlier"] {
        expect session.respond("{command} {unmet}") == session.respond("{command} Bob")
      }
    }

    story.add(paragraphs(session.respond("{dish + 1}")).join(" "))
  }
}

test "looking is true of the scene that's then told, and names nobody ahead of the story" (
  number: u16,
  seed: Int,
) {
  party = Evening(number)
  names = names_at(party)
  var session = Session(number), story = ""
  for dish in shuffled(seed) {
    [reply] = asides(session.respond("look {dish + 1}")) else panic("a number is one dish")
    passage = paragraphs(session.respond("{dish + 1}"))
    in_scene = names_in(passage[2], names)  // It follows the break and the dish's description.
    expect names_in(reply, names) == in_scene.filter(name => story.contains(name))
    unmet = in_scene.count(name => not story.contains(name))
    for index, words in ["a guest", "two guests", "three guests"] {
      expect reply.contains(words) == (unmet == index + 1)
    }

    if not session.is_over {
      time = reply.cut_last(' ').1?.trim_suffix(".") else panic("it ends with the time")
      row = "{time.pad_start(5)} {party.beat(dish).dish}"
      expect rack_lines(session.respond("rack")).any(line => line.starts_with(row))
    }

    story.add(passage.join(" "))
  }
}
