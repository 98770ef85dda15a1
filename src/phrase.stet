// Text with blanks in it, which is what a message is put together from.
part proofs/phrase

import unicode

// Two blanks have the same `value` if the code fills them with the same thing. One that `is_part`
// is only an item or an attribute of that, as in a template's field {0.name}.
pub data Blank { name: Text, value: Int, is_part: Bool = false }

// Numbers a literal in the code. The same text on the same lines is one piece.
pub type Piece = Int

// For text that Python adds, such as the space between print's arguments.
pub const supplied_piece: Piece = 0

pub type Unit = char(Char, Piece) | blank(Blank)

// Numbers one of the files that are read together.
pub type FileId = Size

pub data Line { file: FileId = 0, number: Int }

// `lines` has the source lines of the literal text, in any order.
pub data Phrase { units: List<Unit> = [], lines: List<Line> = [] }

pub fn Phrase.literal(text: Str, take lines: List<Line>, piece: Piece) -> Phrase {
  claim result.units == text.char_list().map(char => Unit.char(char, piece))

  Phrase { units: text.char_list().map(char => Unit.char(char, piece)), lines }
}

pub fn Phrase.blank(name: Str, value: Int, is_part: Bool = false) -> Phrase {
  Phrase { units: [:blank(Blank { name, value, is_part })] }
}

pub fn Phrase.add(edit self, other: Phrase) {
  // Nothing is reordered, trimmed or put between the two.
  claim @units == old @units + other.units
  claim @lines == old @lines + other.lines

  @units.extend(other.units)
  @lines.extend(other.lines)
}

// The pieces that have a character in the phrase, however it was cut or filled in.
pub fn Phrase.pieces(self) -> Set<Piece> {
  claim every piece: Piece {
    result.has(piece) == @units.any(unit => unit is :char(_, source) and source == piece)
  }

  var pieces = Set<Piece>(), latest: Piece? = none
  for unit in @units {
    invariant if latest is some(last) { pieces.has(last) }

    :char(_, piece) = unit else continue
    if latest != piece { pieces.add(piece) }
    latest = piece
  }

  pieces
}

// Whether the two say the same, whichever pieces they come from.
pub fn are_alike(first: [Unit], second: [Unit]) -> Bool {
  if first.size != second.size { return false }
  for at, unit in first {
    is_alike = match (unit, second[at]) {
      (:char(one, _), :char(two, _)) => one == two
      (one, two) => one == two
    }

    if not is_alike { return false }
  }

  true
}

// Returns none if there's a blank.
pub fn plain_text(units: [Unit]) -> Text? {
  var text = ""
  for unit in units {
    :char(char, _) = unit else return none
    text.push_char(char)
  }

  text
}

// It can't be that text unless its literal characters all occur there, in order.
pub fn Phrase.could_be(self, text: Str) -> Bool {
  var rest = text.char_list().reversed()
  for unit in @units {
    :char(char, _) = unit else continue
    rest.truncate(rest.find_last_where(next => next == char) else return false)
  }

  true
}

// What a unit looks like in a template.
spec fn written(unit: Unit, names: Map<Blank, Text>) -> [u8] {
  match unit {
    :char(char, _) => if char == '{' or char == '}' { "{char}{char}".bytes } else { "{char}".bytes }
    :blank(blank) => "\{{names.get(blank) else ""}}".bytes
  }
}

// Writes each blank as {name} and doubles each literal brace, as Python's templates do.
pub fn Phrase.template(self) -> Text {
  // Each unit is written once, in order, with nothing between them.
  claim @blank_names() returns _
  claim result.bytes == @units.flat_map(unit => written(unit, @blank_names()))

  names = @blank_names()
  var text = ""
  for at, unit in @units {
    invariant text.bytes == @units[..at].flat_map(done => written(done, names))

    match unit {
      :char('{', _) => text.add(`{{`)
      :char('}', _) => text.add(`}}`)
      :char(char, _) => text.push_char(char)
      :blank(blank) => text.add("\{{names[blank]}}")
    }
  }

  text
}

// Different values that have one name become {name}, {name_2} and so on.
fn Phrase.blank_names(self) -> Map<Blank, Text> {
  claim every unit in @units {
    if unit is :blank(blank) { result.has(blank) }
  }

  claim every blank, name in result { name.starts_with(blank.name) }

  // A translator can tell any two values apart.
  claim every first, one in result {
    every second, two in result { first == second or one != two }
  }

  var names = Map<Blank, Text>(), taken = Set<Text>()
  for unit in @units {
    invariant every _, name in names { taken.has(name) }

    :blank(blank) = unit else continue
    if names.has(blank) { continue }
    name = free_name(taken, blank.name)
    taken.add(name)
    names[blank] = name
  }

  names
}

fn free_name(taken: Set<Text>, wanted: Str) -> Text {
  claim not taken.has(result) and result.starts_with(wanted)
  claim taken.has(wanted) or result == wanted

  var name: Text = wanted, number = 1
  while taken.has(name) {
    number += 1
    name = "{wanted}_{number}"
  }

  name
}

// Text without braces comes out exactly as it went in.
pub proof fn literal_is_kept(text: Str, piece: Piece) {
  require not text.char_list().has('{'), not text.char_list().has('}')
  claim Phrase.literal(text, [], piece).template() == text

  phrase = Phrase.literal(text, [], piece)
  unicode.utf8_round_trips_text(text.bytes)
  chars_are_encoded(text.char_list(), piece, phrase.blank_names())
}

spec fn is_space(unit: Unit) -> Bool { unit is :char(char, _) and char.is_space() }

spec fn is_letter_or_digit(unit: Unit) -> Bool {
  unit is :char(char, _) and (unicode.is_letter(char) or unicode.is_digit(char))
}

// Counts as a reader would, at the first letter or digit since each space.
spec fn words_read(units: [Unit], is_counted: Bool) -> Int {
  first = units.first() else return 0
  if is_space(first) { return words_read(units[1..], false) }
  if is_counted or not is_letter_or_digit(first) { return words_read(units[1..], is_counted) }
  1 + words_read(units[1..], true)
}

// A word is a run without spaces that has a letter or a digit, so a lone blank or dash isn't one.
pub fn Phrase.word_count(self) -> Size {
  claim result == words_read(@units, false)

  proof words_are_runs(@units)
  @units.split_where(unit => unit is :char(char, _) and char.is_space()).count(run => {
    run.any(unit => unit is :char(char, _) and (unicode.is_letter(char) or unicode.is_digit(char)))
  })
}
