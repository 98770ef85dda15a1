// Splits the templates of Python's % operator and str.format into text and fields. A template may
// already have blanks in it, and they're kept as they are.
import ./phrase { Unit, plain_text }

pub type Style = percent | braces
pub type Key = position(Int) | keyword(Text)

// `path` is the rest of a field such as {0.name}. Widths and precisions are layout, so they're
// dropped.
pub data Slot { key: Key, path: Text = "", is_quoted: Bool = false }

pub type Segment = unit(Unit) | slot(Slot)

// Returns none for a template that Python would refuse.
pub fn split_template(style: Style, units: [Unit]) -> List<Segment>? {
  var reader = Reader { rest: units }, segments = List<Segment>()
  while reader.next() is some(unit) {
    segments.push(match (style, unit) {
      (:percent, :char('%', _)) if not reader.eat('%') => :slot(try reader.percent_slot())
      (:braces, :char('{', _)) if not reader.eat('{') => :slot(try reader.brace_slot())
      (:braces, :char('}', _)) if not reader.eat('}') => return none
      else => :unit(unit)
    })
  }

  segments
}

// `position` is the argument that the next field without a name takes.
type Reader { rest: [Unit], position: Int = 0 }

fn Reader.next(edit self) -> Unit? {
  unit = copy try @rest.first()
  @rest = @rest[1..]
  unit
}

fn Reader.eat(edit self, wanted: Char) -> Bool {
  is_next = @rest.first() is some(:char(char, _)) and char == wanted
  if is_next { @rest = @rest[1..] }
  is_next
}

// Reads up to the first of the characters. It returns none if there's none, or a blank comes first.
fn Reader.read_until(edit self, ends: [Char]) -> Text? {
  size = try @rest.find_where(unit => unit is :char(char, _) and ends.has(char))
  text = try plain_text(@rest[..size])
  @rest = @rest[size..]
  text
}

fn Reader.next_position(edit self) -> Key {
  @position += 1
  :position(@position - 1)
}

fn Reader.percent_slot(edit self) -> Slot? {
  var keyword: Text? = none
  if @eat('(') {
    keyword = try @read_until([')'])
    _ = @eat(')')
  }

  loop {
    // A blank here is a computed width.
    :char(char, _) = try @next() else continue
    match char {
      '0'..='9' | '#' | '-' | '+' | ' ' | '.' | 'h' | 'l' | 'L' => {}
      '*' => _ = @next_position()
      'a' | 'c'..='g' | 'i' | 'o' | 'r' | 's' | 'u' | 'x' | 'E'..='G' | 'X' => {
        key: Key = if keyword is some(name) { :keyword(name) } else { @next_position() }
        return Slot { key, is_quoted: char is 'r' | 'a' }
      }
      else => return none
    }
  }
}

fn Reader.brace_slot(edit self) -> Slot? {
  name = try @read_until(['.', '[', '!', ':', '}'])
  key: Key = if name.is_empty() {
    @next_position()
  } else if name.bytes.all(byte => byte.is_digit()) {
    :position(try name.to_int())
  } else {
    :keyword(name)
  }

  path = try @read_until(['!', ':', '}'])
  is_quoted = @eat('!') and not @eat('s')

  // A field inside the format, as in {:{}}, takes an argument too.
  var depth = 1
  while depth > 0 {
    match try @next() {
      :char('{', _) => if @eat('}') { _ = @next_position() } else { depth += 1 }
      :char('}', _) => depth -= 1
      else => {}
    }
  }

  Slot { key, path, is_quoted }
}
