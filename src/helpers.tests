// Runs Python source through everything but the report, with `show` as the display function.
import ./displays { Display }
import ./evaluate/evaluate { Gap }
import ./flow/flow { Known }
import ./messages { Message, find_messages }
import ./syntax { RootedPath, Source, Syntax }

pub fn messages_in(source: Str, display: Str = "show") -> List<Message> {
  module = Syntax.parse(source)
  find_messages(
    module,
    0,
    [Display.parse(display) else panic("a test names a valid display")],
    Known.new(module),
    100,
  )
}

// Every variant, even of an incomplete message, sorted.
pub fn listed(source: Str, display: Str = "show") -> List<Text> {
  messages_in(source, display)
    .flat_map(message => message.variants.map(variant => variant.text))
    .sorted()
}

pub fn gaps(source: Str) -> List<Gap> { messages_in(source).flat_map(message => message.gaps) }

// The same as `listed`, for source in which no message may be incomplete.
pub fn sentences(source: Str, display: Str = "show") -> List<Text> {
  expect messages_in(source, display).flat_map(message => message.gaps) == []
  listed(source, display)
}

// How many variants there are when `between` runs between two tests of the condition.
pub fn combinations(condition: Str, between: Str) -> Int {
  sentences(
    "a = 'a' if {condition} else 'b'\n{between}\nshow(a + ('c' if {condition} else 'd'))"
  ).size
}

// The path and the code of several files, each of which comes after a line such as "# shop/a.py".
pub fn sections_of(files: Str) -> List<(Text, Text)> {
  var sections = List<(Text, Text)>()
  for line in files.lines() {
    if line.strip_prefix("# ") is some(path) {
      sections.push((path, ""))
    } else {
      sections[sections.size - 1].1.add("{line}\n")
    }
  }

  sections
}

// The files are all under one root. Returns the messages of the first.
pub fn messages_across(files: Str, display: Str = "show") -> List<Message> {
  sources = sections_of(files).map(((path, code)) => {
    Source { code: copy code.bytes, paths: [RootedPath { root: 0, path }] }
  })

  module = Syntax.link(sources)
  expect module.files.all(file => file.problem is none)
  displays = [Display.parse(display) else panic("a test names a valid display")]
  find_messages(module, 0, displays, Known.about(module, displays), 100)
}

// Every variant of the first file's messages, sorted, with "INCOMPLETE" for each that's marked.
pub fn across(files: Str, display: Str = "show") -> List<Text> {
  messages_across(files, display)
    .flat_map(message => {
      mark: List<Text> = if message.gaps.is_empty() { [] } else { ["INCOMPLETE"] }
      message.variants.map(variant => variant.text) + mark
    })
    .sorted()
}
