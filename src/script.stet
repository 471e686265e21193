// The notation that scenes are written in. A script is prose with three kinds of mark:
//
//   [took|had taken]    The second wording is used when the story steps back in time.
//   (a box|the ring)    The second wording is used once the reader knows the plot's secret.
//   <A>  <B.his>        A blank for the narrator to fill. `blank` lists them all.

pub type Script = Text where is_well_formed(it)

// A is the guest with the secret, B is the one it concerns most, and C is a bystander.
pub type Role = a | b | c

pub type Pronoun = subject | capital_subject | object | possessive

pub type Piece =
  | words(Text)
  | name(Role)
  | pronoun(Role, Pronoun)
  | habit     // what A does when nervous, as a verb phrase in the simple past
  | backdrop  // a whole sentence about the weather or the neighbors
  | detail    // the plot's detail that varies from one evening to another
  | soup
  | roast
  | dessert

pub data Wording { steps_back: Bool = false, knows_secret: Bool = false }

pub const wordings: List<Wording> = [
  Wording {},
  Wording { steps_back: true },
  Wording { knows_secret: true },
  Wording { steps_back: true, knows_secret: true },
]

pub fn is_well_formed(text: Str) -> Bool {
  wordings.all(wording => parse(text, wording) is not none)
}

pub fn pieces_of(script: Script, wording: Wording) -> List<Piece> {
  parse(script, wording) else panic("a Script is well formed in every wording")
}

// Whether the script has a blank for this role's name. No pair of wordings differs in that.
pub fn has_name(script: Script, role: Role) -> Bool { script.contains(name_blank(role)) }

// The roles that the script names, in the order that it first does.
pub fn named_roles(script: Script) -> List<Role> {
  claim every role: Role {
    result.count(other => other == role) == if has_name(script, role) { 1 } else { 0 }
  }

  Role.all.filter(role => has_name(script, role)).sorted_by(role => {
    script.bytes.find_bytes(name_blank(role)) else panic("the script has this name")
  })
}

fn name_blank(role: Role) -> Text { "<{role.name.upper_ascii()}>" }

fn parse(text: Str, wording: Wording) -> List<Piece>? {
  in_tense = try choose(text, '[', ']', wording.steps_back)
  chosen = try choose(in_tense, '(', ')', wording.knows_secret)
  var pieces = List<Piece>()
  for index, part in try split_at_marks(chosen, '<', '>') {
    pieces.push(if index % 2 == 0 { :words(part) } else { try blank(part) })
  }

  pieces
}

// Replaces each pair of wordings between these brackets with one of the two.
fn choose(text: Str, open: Ascii, close: Ascii, second: Bool) -> Text? {
  var chosen = ""
  for index, part in try split_at_marks(text, open, close) {
    if index % 2 == 0 {
      chosen.add(part)
    } else {
      [one, other] = part.split('|').list() else return none
      chosen.add(if second { other } else { one })
    }
  }

  chosen
}

// Returns what's outside the brackets at even positions, and what's inside them at odd ones.
fn split_at_marks(text: Str, open: Ascii, close: Ascii) -> List<Str>? {
  var parts = List<Str>()
  for index, part in text.split(open).list() {
    pieces = part.split(close).list()
    if pieces.size != (if index == 0 { 1 } else { 2 }) { return none }
    parts.append(pieces)
  }

  parts
}

fn blank(mark: Str) -> Piece? {
  match mark.cut('.') {
    ("habit", none) => :habit
    ("backdrop", none) => :backdrop
    ("detail", none) => :detail
    ("soup", none) => :soup
    ("roast", none) => :roast
    ("dessert", none) => :dessert
    (letter, none) => :name(try role(letter))
    (letter, some("he")) => :pronoun(try role(letter), :subject)
    (letter, some("He")) => :pronoun(try role(letter), :capital_subject)
    (letter, some("him")) => :pronoun(try role(letter), :object)
    (letter, some("his")) => :pronoun(try role(letter), :possessive)
    else => none
  }
}

fn role(letter: Str) -> Role? { Role.from_name(letter.lower_ascii()) }
