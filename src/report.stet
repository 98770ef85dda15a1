// What the project manager gets: each message's variants, and the totals for the quote.
import csv
import ./messages { Message, Variant }
import ./phrase { FileId, Line }
import ./quote { Charge, Location, Quote }

// For each variant, `repeats` has where an identical one was counted, if one was. `others`
// names the other files that their lines are in.
type Entry { file: Text, others: Map<FileId, Text>, message: Message, repeats: List<Location?> }
  claim @repeats.size == @message.variants.size

pub data Skipped { file: Text, reason: Text }

// The words of the variants that aren't shown as counted elsewhere.
spec fn words_shown(variants: [Variant], repeats: [Location?]) -> Int {
  range_list(0, variants.size)
    .sum(at => if repeats.get(at) is some(none) { variants[at].words } else { 0 })
}

// `left_out` has the display function of each message that was left out for having no words.
pub type Report {
  pub readonly is_words_only: Bool,
  entries: List<Entry>,
  left_out: List<Text>,
  quote: Quote,
  pub readonly skipped: List<Skipped>,
}
  // Every variant that's listed is charged for.
  claim every entry in @entries {
    every variant in entry.message.variants { @quote.charges.has(variant.text) }
  }

  // The client pays for nothing else, and only for the words that the variant has.
  claim every text, charge in @quote.charges {
    any entry in @entries {
      any variant in entry.message.variants {
        variant.text == text and variant.words == charge.words
      }
    }
  }

  // The counts beside the variants add up to the total.
  claim @quote.words == @entries.sum(entry => words_shown(entry.message.variants, entry.repeats))

pub spec fn Report.messages(self) -> List<Message> { @entries.map(entry => entry.message) }

// The message is shown, all of its variants are known, and none of them has a word.
spec fn is_wordless(message: Message) -> Bool {
  message.variants.size > 0
    and message.gaps.size == 0
    and every variant in message.variants { variant.words == 0 }
}

pub spec fn belongs(message: Message, is_words_only: Bool) -> Bool {
  not (is_words_only and is_wordless(message))
}

pub fn Report.new(is_words_only: Bool = false) -> Report {
  Report { is_words_only, entries: [], left_out: [], quote: Quote.new(), skipped: [] }
}

// `names` has the name of each file that the message was read with.
pub fn Report.add(edit self, names: [Text], take message: Message) {
  claim if belongs(old message, @is_words_only) {
    @messages() == (old self).messages() + [old message] and @left_out == old @left_out
  } else {
    @messages() == (old self).messages() and @left_out == old @left_out + [(old message).display]
  }

  claim @skipped == old @skipped and @is_words_only == old @is_words_only

  // Whatever is left out, no word goes uncharged, and a quote that may be short never looks exact.
  claim every variant in (old message).variants {
    variant.words == 0 or @quote.charges.has(variant.text)
  }

  claim @may_be_short() == ((old self).may_be_short() or (old message).gaps.size > 0)

  if @is_words_only and has_nothing_to_translate(message) { return @left_out.push(message.display) }

  file = names[message.line.file]
  repeats = charge_for(edit @quote, message.variants, Location { file, line: message.line.number })
  @entries.push(Entry { file, others: other_files(message, names), message, repeats })
}

// An incomplete message may have words that aren't listed, and so may one that's never shown.
fn has_nothing_to_translate(message: Message) -> Bool {
  if message.variants.is_empty() or not message.gaps.is_empty() { return false }
  message.variants.all(variant => variant.words == 0)
}

// In order of name.
fn other_files(message: Message, names: [Text]) -> Map<FileId, Text> {
  var files = Set.of(message.variants.flat_map(variant => variant.lines.map(line => line.file)))
  files.swap_remove(message.line.file)
  Map.of(files.keys().sorted_by(file => names[file][..]), file => (file, copy names[file]))
}

// Returns where each variant was counted before, if it was.
fn charge_for(edit quote: Quote, variants: [Variant], location: Location) -> List<Location?> {
  claim result.size == variants.size
  claim quote.words == old quote.words + words_shown(variants, result)
  claim every variant in variants { quote.charges.has(variant.text) }
  claim every text, _ in old quote.charges { quote.charges.has(text) }
  claim every text, charge in quote.charges {
    (old quote.charges).get(text) == charge
      or any variant in variants { variant.text == text and variant.words == charge.words }
  }

  var repeats = List<Location?>()
  for at, variant in variants {
    invariant repeats.size == at
    invariant quote.words == old quote.words + words_shown(variants[..at], repeats)

    repeats.push(quote.add(variant.text, Charge { words: variant.words, location }))
  }

  repeats
}

pub fn Report.skip(edit self, file: Str, reason: Str) {
  claim @skipped == old @skipped + [Skipped { file, reason }]
  claim @messages() == (old self).messages()

  @skipped.push(Skipped { file, reason })
}

pub fn Report.has_call_of(self, display: Str) -> Bool {
  @entries.any(entry => entry.message.display == display) or @left_out.has(display)
}

pub fn Report.as_text(self) -> Text {
  // Every message and every skipped file is printed, and the totals come last.
  claim result.bytes
    == @entries.flat_map(entry => "{entry.as_text()}\n".bytes)
      + @skipped.flat_map(skipped => skipped.as_text().bytes)
      + @totals().bytes

  var text = ""
  for entry in @entries { text.add("{entry.as_text()}\n") }
  for skipped in @skipped { text.add(skipped.as_text()) }
  text + @totals()
}

fn Skipped.as_text(self) -> Text { "SKIPPED {printable(@file)}: {printable(@reason)}\n\n" }

fn Entry.as_text(self) -> Text {
  // Each variant has a row, and so has each note.
  claim result.bytes
    == @heading().bytes
      + range_list(0, @repeats.size)
        .flat_map(at => @variant_row(@message.variants[at], @repeats[at]).bytes)
      + @notes().flat_map(note => "  {note}\n".bytes)

  var text = @heading()
  for at, variant in @message.variants { text.add(@variant_row(variant, @repeats[at])) }
  for note in @notes() { text.add("  {note}\n") }
  text
}

fn Entry.heading(self) -> Text {
  "{printable(@file)}:{@message.line.number}: {@message.display}\n"
}

fn Entry.variant_row(self, variant: Variant, repeat: Location?) -> Text {
  claim result.starts_with("  {quoted(variant.text)}  (")
  claim if repeat is none {
    result.starts_with("  {quoted(variant.text)}  ({variant.words.with_noun("word", "words")};")
  } else {
    result.starts_with("  {quoted(variant.text)}  (counted at ")
  }

  count = if repeat is some(first) {
    "counted at {printable(first.file)}:{first.line}"
  } else {
    variant.words.with_noun("word", "words")
  }

  noun = if lines_in(@message.line.file, variant.lines).size == 1 { "line" } else { "lines" }
  "  {quoted(variant.text)}  ({count}; {noun} {printable(@line_list(variant.lines))})\n"
}

fn Entry.notes(self) -> List<Text> {
  claim (@message.gaps.size > 0) == result.any(note => note.starts_with("INCOMPLETE"))

  if @message.variants.is_empty() and @message.gaps.is_empty() {
    return ["never shown: the conditions that lead here can't all hold"]
  }

  @message.gaps.map(gap => "INCOMPLETE: {gap.reason}")
}

fn Report.incomplete_count(self) -> Int {
  @entries.count(entry => not entry.message.gaps.is_empty())
}

fn Report.is_complete(self) -> Bool { @incomplete_count() == 0 and @skipped.is_empty() }

// A message may have more sentences than are listed, or a file wasn't counted.
spec fn Report.may_be_short(self) -> Bool {
  @skipped.size > 0 or any entry in @entries { entry.message.gaps.size > 0 }
}

pub fn Report.totals(self) -> Text {
  claim if @is_words_only {
    result.starts_with("Left out: {@left_out.size} with no words\n")
  } else {
    result.starts_with("Messages: ")
  }

  claim if @may_be_short() {
    result.ends_with("\nWords to quote: at least {@quote.words}\n")
  } else {
    result.ends_with("\nWords to quote: {@quote.words}\n")
  }

  listed = @entries.sum(entry => entry.message.variants.size)
  at_least = if @is_complete() { "" } else { "at least " }
  left_out: Text = if @is_words_only { "Left out: {@left_out.size} with no words\n" } else { "" }
  """
    {left_out}Messages: {@entries.size} ({@incomplete_count()} incomplete)
    Variants: {@quote.charges.size} different, of {listed} listed
    Words to quote: {at_least}{@quote.words}

    """
}

// One row for each variant. The column of words to quote adds up to the total.
pub fn Report.as_csv(self) -> Text {
  var writer = csv.Writer.for_people(',')
  writer.write_row([
    "File", "Line", "Display", "Variant", "Words to quote", "Source lines", "Notes",
  ])
  for entry in @entries {
    for row in entry.rows() { writer.write_row(row) }
  }

  for skipped in @skipped {
    writer.write_row([skipped.file, "", "", "", "0", "", "SKIPPED: {skipped.reason}"])
  }

  // Without the byte-order mark, Excel garbles accented letters.
  "\u{feff}{writer.take_text()}"
}

fn Entry.rows(self) -> List<List<Text>> {
  claim result.size == max(@repeats.size, 1)
  claim every at, variant in @message.variants {
    result[at].get(3) == variant.text
      and result[at].get(4) == "{if @repeats[at] is none { variant.words } else { 0 }}"
  }

  place: List<Text> = [@file, "{@message.line.number}", @message.display]
  var rows = List<List<Text>>()
  for at, variant in @message.variants {
    (words, notes) = match @repeats[at] {
      some(first) => (0, ["counted at {first.file}:{first.line}"] + @notes())
      none => (variant.words, @notes())
    }

    rows.push(place + [variant.text, "{words}", @line_list(variant.lines), notes.join("; ")])
  }

  if rows.is_empty() { rows.push(place + ["", "0", "", @notes().join("; ")]) }
  rows
}

// The message's own file comes first, as in "7; app/base.py:2, 6".
fn Entry.line_list(self, lines: [Line]) -> Text {
  var text = lines_in(@message.line.file, lines).join(", ")
  for file, name in @others {
    numbers = lines_in(file, lines)
    if not numbers.is_empty() { text.add("; {name}:{numbers.join(", ")}") }
  }

  text
}

fn lines_in(file: FileId, lines: [Line]) -> List<Text> {
  lines.filter(line => line.file == file).map(line => "{line.number}")
}

// How a character looks between quotes. Only those that couldn't be read there are changed.
spec fn escaped(char: Char) -> [u8] {
  match char {
    '"' => `\"`.bytes
    '\\' => `\\`.bytes
    '\n' => `\n`.bytes
    '\r' => `\r`.bytes
    '\t' => `\t`.bytes
    else => if char.is_unsafe_to_print() { "\\u{Int(char).hex(4)}".bytes } else { "{char}".bytes }
  }
}

// Quotes show the spaces at either end.
fn quoted(text: Str) -> Text {
  claim result.bytes == ['"'] + text.char_list().flat_map(char => escaped(char)) + ['"']

  var shown = "\""
  for char in text.char_list() {
    if char is '"' | '\\' { shown.add("\\{char}") } else { add_printable(edit shown, char) }
  }

  shown + "\""
}

fn printable(text: Str) -> Text {
  var shown = ""
  for char in text.chars { add_printable(edit shown, char) }
  shown
}

// The client's text mustn't be able to steer the terminal, or pass for a line of the report.
fn add_printable(edit shown: Text, char: Char) {
  match char {
    '\n' => shown.add(`\n`)
    '\r' => shown.add(`\r`)
    '\t' => shown.add(`\t`)
    _ if char.is_unsafe_to_print() => shown.add("\\u{Int(char).hex(4)}")
    else => shown.push_char(char)
  }
}

expect quoted(" a\"\\\n\u{1b}é ") == `" a\"\\\n\u001bé "`

test "a message's own lines come first, and then each other file's, in order of name" {
  lines = [(0, 2), (2, 3), (0, 6), (1, 7)].map(((file, number)) => Line { file, number })
  variants = [Variant { text: "a", words: 1, lines }]
  var report = Report.new()
  report.add(["z\n.py", "m.py", "b.py"], Message {
    line: lines[3],
    display: "show",
    variants,
    gaps: [],
  })

  expect report.as_text().contains(`"a"  (1 word; line 7; b.py:3; z\n.py:2, 6)`)
  expect report.as_csv().contains("\"7; b.py:3; z\n.py:2, 6\"")
}
