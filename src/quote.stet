// The word count that the client pays for.

pub data Location { file: Text, line: Int }
pub data Charge { words: Size, location: Location }

// The charges are keyed by the variant's text, so there's one for each different variant.
pub type Quote { pub readonly charges: Map<Text, Charge>, pub readonly words: Int }
  claim @words == @charges.values().sum(charge => charge.words)

pub fn Quote.new() -> Quote { Quote { charges: Map(), words: 0 } }

// Charges for the variant, or returns where an identical one was charged for.
pub fn Quote.add(edit self, text: Str, charge: Charge) -> Location? {
  // Nobody pays twice for one sentence, and a new sentence is never free.
  claim @words == old @words + if (old @charges).has(text) { 0 } else { charge.words }
  claim (result is not none) == (old @charges).has(text)
  claim every other: Text {
    @charges.has(other) == ((old @charges).has(other) or other == text)
  }

  // The first charge for a sentence stands.
  claim @charges.get(text) == ((old @charges).get(text) else charge)
  claim every other: Text {
    other == text or @charges.get(other) == (old @charges).get(other)
  }

  if @charges.get(text) is some(earlier) { return earlier.location }
  @charges[text] = charge
  @words += charge.words
  none
}
