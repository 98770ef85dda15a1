import ./helpers { gaps }

// Whether the one message in a handler for `e` is marked.
fn is_marked(handler: Str) -> Bool {
  found = gaps("try: work()\nexcept Fault as e:\n  {handler.replace("\n", "\n  ")}")
  expect found == [] or found == [:hidden_text]
  not found.is_empty()
}

test "an error's wording is marked however it's got at" {
  part = each(
    "e",
    "repr(e)",
    "e.args",
    "e.args[0]",
    "e.args[0].message",
    "e.message.strip()",
    "e.message.decode()",
    "e.__str__()",
    "str(e).split(':')[0]",
    "wrap(e)",
    "unwrap(e).message",
  )
  expect is_marked("show('Failed: %s' % {part})")
}

test "an error's other attributes are ordinary blanks" {
  part = each("e.errno", "e.items", "e.reply.message", "e.describe()", "e.__class__.__name__")
  expect not is_marked("show('Failed: %s' % {part})")
}

test "an error keeps its wording when other code may change it" {
  expect is_marked("record(e.message, e)\ne.add_note(x)\nshow('Failed: ' + e.message)")
  expect not is_marked("record(e.errno, e)\ne.add_note(x)\nshow('Code %d' % e.errno)")
}

test "only an error has wording in its message" {
  expect not is_marked("record(e)\nshow('It says ' + send('some words').message)")
}
