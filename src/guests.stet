// Who came to dinner, and who the reader has met. A guest's name is private to this module, so the
// only way to get it into the story is `Company.mention`, which introduces them if it has to.
// Replies get it from `Company.acquaintances`, which leaves out whoever hasn't been met.
import random

pub const guest_count = 5

// A guest's place at the table, which is how the rest of the program refers to them.
pub type Seat = Int where 0 <= it < guest_count

pub table Pronouns | subject: Str | object: Str | possessive: Str {
  she              | "she"        | "her"       | "her"
  he               | "he"         | "him"       | "his"
}

pub type Guest { name: Text, pronouns: Pronouns, description: Text }
pub type Guests = List<Guest> where it.size == guest_count  // by seat

const women: List<Text> = [
  "Ines", "Marguerite", "Priya", "Odile", "Hana", "Winifred", "Zadie", "Noor",
]

const men: List<Text> = ["Tobias", "Anselm", "Kwame", "Lorcan", "Dmitri", "Felix", "Ravi", "Gus"]

// Any of these may be cast in any plot, so only one of them is a relative.
const descriptions: List<Text> = [
  "your oldest friend and least reliable witness",
  "your cousin on the loud side of the family",
  "a dentist you once shared a stuck elevator with",
  "a neighbor you invite so as not to get complaints",
  "a translator of Finnish crime novels",
  "the only colleague you kept from the old job",
  "a piano tuner with opinions about your doorbell",
  "your former lodger and the owner of half your books",
  "a magistrate who cheats at cards",
  "the tallest alto in your choir",
  "a vet who talks to people in the same voice",
  "the other survivor of your pottery class",
]

pub fn invite(edit rng: random.Rng) -> Guests {
  everyone = women.map(name => (name, Pronouns.she)) + men.map(name => (name, Pronouns.he))
  people = rng.sample(everyone, guest_count)
  described = rng.sample(descriptions, guest_count)
  List.filled_by(guest_count, seat => {
    Guest { name: people[seat].0, pronouns: people[seat].1, description: described[seat] }
  })
}

type Mention { seat: Seat, text: Text }

// The guests, with every mention of them that the story has made so far.
pub type Company { guests: Guests, mentions: List<Mention> = [] }
  // The first mention of a guest is an introduction, and every later one is just their name.
  claim every index, mention in @mentions {
    mention.text
      == if @mentions[..index].any(before => before.seat == mention.seat) {
        @guests[mention.seat].name
      } else {
        introduction(@guests[mention.seat])
      }
  }

pub fn Company.new(take guests: Guests) -> Company {
  claim every seat: Seat { not result.has_met(seat) }

  Company { guests }
}

// The closing comma is for the middle of a sentence. Other punctuation replaces it.
fn introduction(guest: Guest) -> Text {
  // Company's claim is in terms of this function, so it needs one of its own.
  claim result.starts_with(guest.name) and result.contains(guest.description)

  "{guest.name}, {guest.description},"
}

pub fn Company.has_met(self, seat: Seat) -> Bool { @mentions.any(mention => mention.seat == seat) }

// Returns what the story should call this guest now.
pub fn Company.mention(edit self, seat: Seat) -> Text {
  claim @mentions == old @mentions + [Mention { seat, text: result }]
  claim @guests == old @guests

  guest = @guests[seat]
  text = if @has_met(seat) { guest.name } else { introduction(guest) }
  @mentions.push(Mention { seat, text })
  text
}

// "She" is as familiar as a name, so it has to wait for the introduction too.
pub fn Company.pronouns(self, seat: Seat) -> Pronouns {
  require @has_met(seat)

  @guests[seat].pronouns
}

// What the reader has been told of a guest.
pub data Acquaintance { seat: Seat, name: Text, introduction: Text }

// The guests that the reader has met, in that order. This doesn't count as mentioning them.
pub fn Company.acquaintances(self) -> List<Acquaintance> {
  claim every known in result { @is_true_of_guest(known) }
  claim every seat: Seat { result.any(known => known.seat == seat) == @has_met(seat) }

  var met = List<Acquaintance>()
  for mention in @mentions {
    if met.any(known => known.seat == mention.seat) { continue }
    guest = @guests[mention.seat]
    met.push(Acquaintance {
      seat: mention.seat,
      name: guest.name,
      introduction: introduction(guest),
    })
  }

  met
}

// Returns none for a guest who hasn't been met, just as for a stranger.
pub fn Company.recognize(self, name: Str) -> Acquaintance? {
  claim match result {
    some(known) => @has_met(known.seat)
      and @is_true_of_guest(known)
      and known.name.lower_ascii() == name.lower_ascii()
    none => every seat: Seat {
      not (@has_met(seat) and @guests[seat].name.lower_ascii() == name.lower_ascii())
    }
  }

  @acquaintances().first_where(known => known.name.lower_ascii() == name.lower_ascii())
}

pub spec fn Company.is_true_of_guest(self, known: Acquaintance) -> Bool {
  known.name == @guests[known.seat].name
    and known.introduction.contains(@guests[known.seat].description)
}
