fn guests_for(seed: u32) -> Guests {
  var rng = random.new(seed)
  invite(edit rng)
}

test "no two guests share a name or a description" (seed: u32) {
  guests = guests_for(seed)
  expect Set.of(guests.map(guest => guest.name)).size == guest_count
  expect Set.of(guests.map(guest => guest.description)).size == guest_count
}

test "a guest is introduced once, and then goes by name" {
  var guests = guests_for(1)
  guests[0] = Guest { name: "Ines", pronouns: :she, description: "your aunt" }
  guests[3] = Guest { name: "Gus", pronouns: :he, description: "a vet" }
  var company = Company.new(guests)
  expect company.mention(3) == "Gus, a vet,"
  expect company.mention(3) == "Gus"
  expect not company.has_met(0)
  expect company.mention(0) == "Ines, your aunt,"
  expect company.mention(3) == "Gus"
  expect company.pronouns(0).subject == "she"
}

test "a guest's pronouns go with their name" (seed: u32) {
  for guest in guests_for(seed) { expect (guest.pronouns == :she) == women.has(guest.name) }
}

test "the reader knows the guests who have been mentioned, in that order, and no others" {
  var guests = guests_for(1)
  guests[0] = Guest { name: "Ann", pronouns: :she, description: "your aunt" }
  guests[3] = Guest { name: "Bob", pronouns: :he, description: "a vet" }
  var company = Company.new(guests)
  expect company.acquaintances() == [] and company.recognize("Bob") is none
  for seat in [3, 0, 3] { _ = company.mention(seat) }
  bob = Acquaintance { seat: 3, name: "Bob", introduction: "Bob, a vet," }
  expect company.acquaintances()
    == [bob, Acquaintance { seat: 0, name: "Ann", introduction: "Ann, your aunt," }]
  expect company.recognize("bOB") == bob
  expect company.recognize(each("Bo", "Bob Ann", "", guests[1].name[..])) is none
}
