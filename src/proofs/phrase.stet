// Lemmas for the claims in phrase.stet.
part of phrase

proof fn chars_are_encoded(chars: [Char], piece: Piece, names: Map<Blank, Text>) {
  require not chars.has('{'), not chars.has('}')
  claim chars.map(char => Unit.char(char, piece)).flat_map(unit => written(unit, names))
    == unicode.utf8_of_chars(chars.map(char => Int(u32(char))))

  if chars.size > 0 { chars_are_encoded(chars[..chars.size - 1], piece, names) }
}

proof fn run_is_one_word(units: [Unit], end: Int, is_counted: Bool) {
  require 0 <= end <= units.size, every at in 0..end { not is_space(units[at]) }
  require end == units.size or is_space(units[end])
  claim words_read(units, is_counted)
    == (if not is_counted and units[..end].any(unit => is_letter_or_digit(unit)) { 1 } else { 0 })
      + (if end == units.size { 0 } else { words_read(units[end + 1..], false) })

  if end > 0 {
    run_is_one_word(units[1..], end - 1, is_counted or is_letter_or_digit(units[0]))
  }
}

proof fn words_are_runs(units: [Unit]) {
  decreases units.size
  claim words_read(units, false) == units
    .split_where(unit => is_space(unit))
    .count(run => run.any(unit => is_letter_or_digit(unit)))

  end = units.find_where(unit => is_space(unit)) else units.size
  run_is_one_word(units, end, false)
  if end < units.size { words_are_runs(units[end + 1..]) }
}
