// Python's string methods, on text that has blanks in it. A blank is never changed, and is taken
// to hold something.
import unicode
import ./phrase { Phrase, Unit, are_alike, plain_text }

pub type Method =
  | upper
  | lower
  | capitalize
  | title
  | strip
  | lstrip
  | rstrip
  | removeprefix
  | removesuffix
  | replace

// Returns none if the outcome depends on what's in a blank, or the arguments aren't the usual ones.
pub fn Method.apply(self, units: [Unit], arguments: [Phrase]) -> List<Unit>? {
  match (self, arguments) {
    (:upper | :lower | :capitalize | :title, []) => @change_case(units)
    (:strip | :lstrip | :rstrip, []) => @trim(units, char => char.is_space())
    (:strip | :lstrip | :rstrip, [set]) => {
      chars = (try plain_text(set.units)).char_list()
      @trim(units, char => chars.has(char))
    }
    (:removeprefix, [prefix]) => {
      size = prefix.units.size
      copy if are_alike(units.first_items(size), prefix.units) { units[size..] } else { units }
    }
    (:removesuffix, [suffix]) => {
      size = suffix.units.size
      copy if are_alike(units.last_items(size), suffix.units) {
        units[..units.size - size]
      } else {
        units
      }
    }
    (:replace, [from, to]) if not (try plain_text(from.units)).is_empty() =>
      replaced(units, from.units, to.units)
    else => none
  }
}

// Whether the method may remove a character, given the right text in the blanks around it.
pub fn Method.may_remove(self, char: Char, arguments: [Phrase]) -> Bool {
  if self is :upper | :lower | :capitalize | :title { return false }
  sought = arguments.first() else return char.is_space()
  plain_text(sought.units)?.char_list().has(char) else true
}

fn Method.change_case(self, units: [Unit]) -> List<Unit> {
  var changed = List<Unit>()
  for at, unit in units {
    :char(char, piece) = unit else {
      changed.push(unit)
      continue
    }

    follows_letter = at > 0 and may_have_case(units[at - 1])
    ends_word = follows_letter and not (units.get(at + 1) is some(next) and may_have_case(next))
    starts_word = at == 0 or (self is :title and not follows_letter)
    text = match self {
      :upper => unicode.upper("{char}")
      :capitalize | :title if starts_word => "{unicode.title_char(char)}"
      _ if char == 'Σ' and ends_word => "ς"
      else => unicode.lower("{char}")
    }

    changed.append(Phrase.literal(text, [], piece).units)
  }

  changed
}

fn may_have_case(unit: Unit) -> Bool {
  :char(char, _) = unit else return true
  unicode.is_upper(char) or unicode.is_lower(char)
}

fn Method.trim(self, units: [Unit], is_stripped: fn(Char) -> Bool) -> List<Unit> {
  var rest = units
  while self is not :rstrip and rest.first() is some(:char(char, _)) and is_stripped(char) {
    rest = rest[1..]
  }

  while self is not :lstrip and rest.last() is some(:char(char, _)) and is_stripped(char) {
    rest = rest[..rest.size - 1]
  }

  copy rest
}

fn replaced(units: [Unit], from: [Unit], to: [Unit]) -> List<Unit> {
  var result = List<Unit>(), rest = units
  while rest.first() is some(first) {
    is_match = are_alike(rest.first_items(from.size), from)
    if is_match { result.extend(to) } else { result.push(first) }
    rest = rest[if is_match { from.size } else { 1 }..]
  }

  result
}

// Python's items[from:to], as a range. A bound below zero counts from the end.
pub fn slice_range(size: Size, from: Int?, to: Int?) -> (Size, Size) {
  claim result.0 <= result.1 <= size

  start = position(size, from else 0)
  (start, max(start, position(size, to else size)))
}

fn position(size: Size, bound: Int) -> Size {
  if bound < 0 { max(size + bound, 0) } else { min(bound, size) }
}

// Returns none if a bound has to be counted across a blank, whose length isn't known.
pub fn slice_text(units: [Unit], from: Int?, to: Int?) -> List<Unit>? {
  for given in [from, to] {
    bound = given else continue
    at = position(units.size, bound)
    if plain_text(if bound < 0 { units[at..] } else { units[..at] }) is none { return none }
  }

  (start, end) = slice_range(units.size, from, to)
  copy units[start..end]
}
