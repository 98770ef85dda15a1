// The display functions that the user names, and which of their arguments are messages.
import ./blank_names { is_word }

// `usual` is the one passed as message, msg or text, or else the first. Positions count from 1.
// `joined` is all the positional arguments, put together as print does.
pub type Argument = usual | joined | position(Int) | keyword(Text)

pub data Display { name: Text, arguments: List<Argument> }

// Reads NAME, or NAME:ARGUMENT,ARGUMENT.
pub fn Display.parse(text: Str) -> Display? {
  (name, listed) = text.cut(':')
  if not name.split('.').all(word => is_identifier(word)) { return none }
  words = listed
    else return Display { name, arguments: [if name == "print" { :joined } else { :usual }] }

  var arguments = List<Argument>()
  for word in words.split(',') { arguments.push(try parse_argument(word)) }
  Display { name, arguments }
}

fn parse_argument(word: Str) -> Argument? {
  if word == "*" { return :joined }
  if is_identifier(word) { return :keyword(word) }
  position = try word.to_int()
  if position >= 1 { :position(position) } else { none }
}

fn is_identifier(word: Str) -> Bool { is_word(word) and not word[0].is_digit() }

// `show` matches calls of `show`, `ui.show` and `self.ui.show`, but not `reshow`.
pub fn Display.matches(self, callee: Str) -> Bool {
  callee.strip_suffix(@name) is some(before) and (before.is_empty() or before.ends_with("."))
}

test "a display is a dotted name, and perhaps its arguments" {
  expect Display.parse("ui.show") == Display { name: "ui.show", arguments: [:usual] }
  expect Display.parse("print") == Display { name: "print", arguments: [:joined] }
  expect Display.parse("ask:2,text,*")?.arguments == [:position(2), :keyword("text"), :joined]
  expect Display.parse(each("", "a..b", "show()", "1a", "a:", "a:0", "a:b c")) is none
}

test "a name matches the end of a call's, at a dot" {
  display = Display { name: "ui.show", arguments: [] }
  expect display.matches("ui.show") and display.matches("self.ui.show")
  expect not display.matches("show") and not display.matches("gui.show")
}
