// Text with blanks in it, which is what a message is put together from.
import unicode

// Two blanks have the same `value` if the code fills them with the same thing.
pub data Blank { name: Text, value: Int }

pub type Unit = char(Char) | blank(Blank)

// `lines` has the source lines of the literal text, in any order.
pub data Phrase { units: List<Unit> = [], lines: List<Int> = [] }

pub fn Phrase.literal(text: Str, take lines: List<Int>) -> Phrase {
  Phrase { units: text.char_list().map(char => Unit.char(char)), lines }
}

pub fn Phrase.blank(name: Str, value: Int) -> Phrase {
  Phrase { units: [:blank(Blank { name, value })] }
}

pub fn Phrase.add(edit self, other: Phrase) {
  // Nothing is reordered, trimmed or put between the two.
  claim @units == old @units + other.units
  claim @lines == old @lines + other.lines

  @units.extend(other.units)
  @lines.extend(other.lines)
}

// Returns none if there's a blank.
pub fn plain_text(units: [Unit]) -> Text? {
  var text = ""
  for unit in units {
    :char(char) = unit else return none
    text.push_char(char)
  }

  text
}

// It can't be that text unless its literal characters all occur there, in order.
pub fn Phrase.could_be(self, text: Str) -> Bool {
  var rest = text.char_list().reversed()
  for unit in @units {
    :char(char) = unit else continue
    rest.truncate(rest.find_last_where(next => next == char) else return false)
  }

  true
}

// Writes each blank as {name} and doubles each literal brace, as Python's templates do. Different
// values that have one name become {name}, {name_2} and so on.
pub fn Phrase.template(self) -> Text {
  var text = "", names = Map<Blank, Text>(), taken = Set<Text>()
  for unit in @units {
    match unit {
      :char('{') => text.add(`{{`)
      :char('}') => text.add(`}}`)
      :char(char) => text.push_char(char)
      :blank(blank) => {
        name = names.get_or_insert_by(blank, () => take_name(edit taken, blank.name))
        text.add("\{{name}}")
      }
    }
  }

  text
}

fn take_name(edit taken: Set<Text>, wanted: Str) -> Text {
  var name: Text = wanted, number = 1
  while taken.has(name) {
    number += 1
    name = "{wanted}_{number}"
  }

  taken.add(name)
  name
}

// A word is a run without spaces that has a letter or a digit, so a lone blank or dash isn't one.
pub fn Phrase.word_count(self) -> Size {
  @units.split_where(unit => unit is :char(char) and char.is_space()).count(run => {
    run.any(unit => unit is :char(char) and (unicode.is_letter(char) or unicode.is_digit(char)))
  })
}
