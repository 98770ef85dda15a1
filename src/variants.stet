// The different sentences that one message can be.
import ./phrase { Line, Phrase, Piece }

pub type Limit = Int where it >= 1, "must be at least 1"

pub data Details { words: Size, lines: Set<Line>, pieces: Set<Piece> }

// Keyed by their text, so no two are identical.
pub type Variants {
  pub readonly limit: Limit,
  pub readonly by_text: Map<Text, Details>,
  pub readonly has_overflowed: Bool,
}
  claim @by_text.size <= @limit

  // A message is only said to have too many variants once its list is full.
  claim if @has_overflowed { @by_text.size == @limit }

pub fn Variants.new(limit: Limit) -> Variants {
  Variants { limit, by_text: Map(), has_overflowed: false }
}

// Returns whether the list grew. An identical variant only adds its lines and its pieces.
pub fn Variants.add(edit self, phrase: Phrase) -> Bool {
  claim @by_text.has(phrase.template()) or @has_overflowed
  claim @has_overflowed or not old @has_overflowed
  claim result == (@by_text.size > old @by_text.size)

  // What's listed is this phrase, with its own word count, its lines and its pieces.
  claim if result {
    @by_text.get(phrase.template())?.words == phrase.word_count()
  }

  claim if @by_text.get(phrase.template()) is some(details) {
    every line in phrase.lines { details.lines.has(line) }
  }

  claim every text, details in @by_text {
    every piece: Piece {
      details.pieces.has(piece)
        == (((old @by_text).get(text) is some(earlier) and earlier.pieces.has(piece))
          or (text == phrase.template() and phrase.pieces().has(piece)))
    }
  }

  // The earlier variants stay, and so do their counts.
  claim every text, details in old @by_text { @by_text.get(text)?.words == details.words }
  claim every text, _ in @by_text { (old @by_text).has(text) or text == phrase.template() }

  template = phrase.template()
  was_added = @make_room(template, phrase.word_count())
  if edit @by_text.get(template) is some(details) {
    details.lines.extend(phrase.lines)
    details.pieces.add_all(phrase.pieces())
  }

  was_added
}

fn Variants.make_room(edit self, text: Str, words: Size) -> Bool {
  // A variant is either listed, or the list is marked as having overflowed.
  claim @by_text.has(text) or @has_overflowed
  claim @has_overflowed
    == (old @has_overflowed or (not (old @by_text).has(text) and old @by_text.size == @limit))

  // Nothing that was listed is lost, and nothing else gets in.
  claim every other: Text {
    @by_text.has(other) == ((old @by_text).has(other) or (result and other == text))
  }

  if @by_text.has(text) { return false }
  if @by_text.size == @limit {
    @has_overflowed = true
    return false
  }

  @by_text[text] = Details { words, lines: Set(), pieces: Set() }
  true
}
