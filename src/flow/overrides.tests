import ../helpers { gaps, listed, sentences }

const dialog = `
  class Dialog(Generic[T]):
      TITLE = "Please note"
      def open(self): show(self.TITLE + "!")
  class Urgent: TITLE = "Act at once"

  `

test "every kind of override counts as a plain one does" {
  source = dialog + each(
    "class Alarm(Dialog): TITLE = 'Act at once'",
    "class Alarm(Urgent, Dialog): pass",
    "class Alarm(Dialog[int]): TITLE = 'Act at once'",
    "if linux:\n  class Alarm(Dialog): TITLE = 'Act at once'",
    "def alarm(dialog): setattr(dialog, 'TITLE', 'Act at once')",
    "def alarm(dialog):\n  for key, text in dict(TITLE='Act now').items(): setattr(dialog, key, text)",
  )
  expect listed(source) == [`{TITLE}!`] and gaps(source) == [:hidden_text]
}

test "what overrides nothing leaves the text listed" {
  source = dialog + each(
    "class Alarm(Dialog, Urgent): pass",
    "class Alarm(Dialog[int]): pass",
    "if linux:\n  class Alarm(Urgent): TITLE = 'Act now'",
    "def alarm(dialog): setattr(dialog, 'size', 3)",
    "def alarm(job, key): setattr(job, key, 3)",
    "class Job:\n  def fail(self): setattr(self, 'TITLE', 'Act now')",
  )
  expect sentences(source) == ["Please note!"]
}

test "a class's name gives its own text, whatever its heirs have" {
  heir = each("class Alarm(Dialog): TITLE = 'Act now'", "class Alarm(Urgent, Dialog): pass")
  expect listed(dialog + heir + "\nshow(Dialog.TITLE + '.')") == ["Please note.", `{TITLE}!`]
}

test "a class that's replaced under a condition isn't believed" {
  expect gaps("class A: T = 'Note'\nif c:\n  class A(A): T = 'Act'\nshow(A.T + '!')")
    == [:hidden_text]
}

test "a generic base's number may be overridden too" {
  expect sentences(`
    class Dialog(Generic[T]):
        LEVEL = 1
        def open(self): show("Act" if self.LEVEL == 2 else "Note")
    class Alarm(Dialog[int]): LEVEL = 2
    `)
    == ["Act", "Note"]
}
