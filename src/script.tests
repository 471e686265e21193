test "the tense and the reader's knowledge each choose a wording" {
  script = "She [hid|had hidden] (something|the ring)."
  expect pieces_of(script, Wording {}) == [:words("She hid something.")]
  expect pieces_of(script, Wording { steps_back: true }) == [:words("She had hidden something.")]
  expect pieces_of(script, Wording { knows_secret: true }) == [:words("She hid the ring.")]
}

test "blanks are found, even inside a choice" {
  expect pieces_of("<A> ate (it|<B.his> <soup>).", Wording { knows_secret: true }) == [
    :words(""),
    :name(:a),
    :words(" ate "),
    :pronoun(:b, :possessive),
    :words(" "),
    :soup,
    :words("."),
  ]
}

test "text with a mistake in its marks isn't a script" {
  script = each("[took", "took]", "[took]", "(a|b|c)", "<D>", "<A.they>", "<A <B>>")
  expect not is_well_formed(script)
}

test named_roles {
  "It rained."                       => []
  "<B> nudged <A>, and <B> laughed." => [:b, :a]
  "<C> saw <A> see <B>."             => [:c, :a, :b]
  "<A.He> waved at <C>."             => [:c]
}
