import ../helpers { across, gaps }

const tell = "\ndef tell(order): show('It is ' + order.status.value)\n"

test "numbers and lone words mark nothing" {
  body = each(
    "NEW = 1",
    "NEW = auto()",
    "NEW = 'new'",
    "NEW = 'new', 1",
    "'Some notes.'; _ignore_ = 'a b'; NEW = 1",
  )
  expect gaps("class Status(str, Enum): {body}{tell}for one in Status: show('- ' + one)") == []
  expect gaps(each("Status = Enum('Status', 'NEW SENT')", "class Status: NEW = 'a b'") + tell) == []
}

test "a phrase marks any value in its file, wherever the enumeration is" {
  status = each(
    "class Status(Enum): NEW = _('a b')",
    "class Order:\n  class Status(Enum): NEW = 'a b'",
    "def f():\n  class Status(Enum): NEW: str = 'a b'",
  )
  expect gaps(tell + status) == [:hidden_text]
}

test "a member's name and its numbers aren't its wording" {
  expect gaps(`
    class Status(Enum):
        NEW = 1, "a b"
        def __init__(self, code, label): self.code = code; self.label = label
    for one in Status: show(f"- {one} {one.name} {one.code} {len(Status)}")
    `)
    == []
}

test "a value is only marked in another file if that imports the enumeration" {
  others = "# b.py\nclass Status(Enum): NEW = 'a b'\ndef load(): pass\n# c.py\nfrom b import Status"
  importing = each(
    "from b import Status",
    "from c import Status as S",
    "from b import *",
    "import b",
    "def f(): from b import Status",
  )
  expect across("# a.py\n" + importing + tell + others) == ["INCOMPLETE", `It is {status_value}`]
  expect across("# a.py\n" + each("from b import load", "") + tell + others)
    == [`It is {status_value}`]
}
