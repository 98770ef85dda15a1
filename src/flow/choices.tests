// Tests of a value against named choices, such as `Status.NEW`.
import ../helpers { gaps, listed, messages_in, sentences }
import ../report { Report }

fn report_on(file: Str, source: Str) -> Text {
  var report = Report.new()
  for message in messages_in(source) { report.add([file], message) }
  report.as_text()
}

test "an order isn't both new and sent" {
  source = `
    from enum import Enum, auto

    class Status(Enum):
        NEW = auto()
        PAID = auto()
        SENT = auto()

    def tell(status):
        if status == Status.NEW:
            text = "Your order is new. "
        elif status == Status.PAID:
            text = "Your order is paid. "
        elif status == Status.SENT:
            text = "Your order was sent. "
        else:
            return
        text += "Track it online." if status == Status.SENT else "You can still cancel."
        show(text)
    `
  expect report_on("order.py", source) == `
    order.py:18: show
      "Your order is new. You can still cancel."  (8 words; lines 10, 17, 18)
      "Your order is paid. You can still cancel."  (8 words; lines 12, 17, 18)
      "Your order was sent. Track it online."  (7 words; lines 14, 17, 18)

    Messages: 1 (0 incomplete)
    Variants: 3 different, of 3 listed
    Words to quote: 23

    `
}

test "a class's whole numbers are choices, through self or by its name" {
  source = `
    class Ticket:
        OPEN = 0
        CLOSED = 1

        def tell(self):
            text = "The ticket is open." if self.state == self.OPEN else "The ticket is not open."
            if self.state == Ticket.CLOSED:
                text += " Reopen it?"
            show(text)
    `
  expect report_on("ticket.py", source) == `
    ticket.py:9: show
      "The ticket is not open. Reopen it?"  (7 words; lines 6, 8, 9)
      "The ticket is open."  (4 words; lines 6, 9)
      "The ticket is not open."  (5 words; lines 6, 9)

    Messages: 1 (0 incomplete)
    Variants: 3 different, of 3 listed
    Words to quote: 16

    `
}

test "match cases, membership and identity are linked" {
  source = `
    import enum

    class Size(enum.IntEnum):
        SMALL = 1
        MEDIUM = 2
        LARGE = 3

    def tell(size):
        match size:
            case Size.SMALL:
                text = "A small parcel"
            case Size.MEDIUM:
                text = "A medium parcel"
            case Size.LARGE:
                text = "A large parcel"
            case _:
                return
        text += " goes by post" if size in (Size.SMALL, Size.MEDIUM) else " goes by van"
        if size is Size.LARGE:
            text += ", at extra cost"
        show(text + ".")
    `
  expect report_on("match.py", source) == `
    match.py:21: show
      "A large parcel goes by van, at extra cost."  (9 words; lines 15, 18, 20, 21)
      "A small parcel goes by post."  (6 words; lines 11, 18, 21)
      "A medium parcel goes by post."  (6 words; lines 13, 18, 21)

    Messages: 1 (0 incomplete)
    Variants: 3 different, of 3 listed
    Words to quote: 21

    `
}

test "two names for one value are one choice" {
  source = `
    from enum import Enum

    class Job(Enum):
        BUSY = 1
        DONE = 2
        FINISHED = 2

    def tell(job):
        text = "The job is done" if job == Job.DONE else "The job is not done"
        show(text + (", so collect it." if job == Job.FINISHED else ", so wait."))
    `
  expect report_on("alias.py", source) == `
    alias.py:10: show
      "The job is done, so collect it."  (7 words; lines 9, 10)
      "The job is not done, so wait."  (7 words; lines 9, 10)

    Messages: 1 (0 incomplete)
    Variants: 2 different, of 2 listed
    Words to quote: 14

    `
}

test "a value that has changed may be another choice" {
  source = `
    from enum import Enum

    class Door(Enum):
        OPEN = 1
        SHUT = 2

    def tell(door):
        text = "It was open" if door == Door.OPEN else "It was not open"
        door = read_sensor()
        show(text + (" and is now shut." if door == Door.SHUT else " and is not shut."))
    `
  expect report_on("changed.py", source) == `
    changed.py:10: show
      "It was open and is now shut."  (7 words; lines 8, 10)
      "It was open and is not shut."  (7 words; lines 8, 10)
      "It was not open and is now shut."  (8 words; lines 8, 10)
      "It was not open and is not shut."  (8 words; lines 8, 10)

    Messages: 1 (0 incomplete)
    Variants: 4 different, of 4 listed
    Words to quote: 30

    `
}

test "a name that the file assigns elsewhere may be any choice" {
  source = `
    class Limits:
        LOW = 1
        HIGH = 2

    def configure(value):
        Limits.HIGH = value

    def tell(level):
        text = "At the low mark" if level == Limits.LOW else "Off the low mark"
        show(text + (" and at the high one." if level == Limits.HIGH else "."))
    `
  expect report_on("setting.py", source) == `
    setting.py:10: show
      "At the low mark and at the high one."  (9 words; lines 9, 10)
      "At the low mark."  (4 words; lines 9, 10)
      "Off the low mark and at the high one."  (9 words; lines 9, 10)
      "Off the low mark."  (4 words; lines 9, 10)

    Messages: 1 (0 incomplete)
    Variants: 4 different, of 4 listed
    Words to quote: 26

    `
}

test "imported names may be the same choice" {
  source = `
    from models import Role

    def tell(role):
        text = "You own this page" if role == Role.OWNER else "You can read this page"
        show(text + (" and may edit it." if role == Role.EDITOR else "."))
    `
  expect report_on("imported.py", source) == `
    imported.py:5: show
      "You own this page and may edit it."  (8 words; lines 4, 5)
      "You own this page."  (4 words; lines 4, 5)
      "You can read this page and may edit it."  (9 words; lines 4, 5)
      "You can read this page."  (5 words; lines 4, 5)

    Messages: 1 (0 incomplete)
    Variants: 4 different, of 4 listed
    Words to quote: 26

    `
}

// The sentences of two tests in turn: "a" or "b" for the first, and then "c" or "d".
fn outcomes(definitions: Str, first: Str, second: Str) -> Text {
  sentences("{definitions}\ndef f(x): show(('a' if {first} else 'b') + ('c' if {second} else 'd'))")
    .join(" ")
}

const exclusive = "ad bc bd"
const same = "ac bd"
const unlinked = "ac ad bc bd"

test "a class's whole numbers are constants, however they're written" {
  body = each(
    "A = 1; B = 2; C = 2",
    "A = -1; B = C = 0",
    "A, B = range(2); C = 1",
    "A, B = range(4, 6); C = A + 1",
    "A, B, C = 1, 1 << 1, BASE * 2",
    "A: int = 1; B: Final = 2; C = B",
  )
  source = "BASE = 1\nclass K: {body}"
  expect outcomes(source, "x == K.A", "x == K.B") == exclusive
  expect outcomes(source, "x == K.C", "K.B == x") == same
}

test "a class's number is linked with numbers that are written out" {
  source = "class K: A = 0; B = 2"
  expect outcomes(source, "x == K.B", "x == 2") == same
  expect outcomes(source, "x == K.A", each("x", "x > K.B", "x is None", "x == 'a'")) == exclusive
}

test "a class is found where it's nested, inherited or given another name" {
  source = `
    class Outer:
        class K: A = 1; B = 2
        FIRST = K.A
    class Heir(Outer.K): pass
    Other = Heir
    SECOND = Other.B
    `
  expect outcomes(source, "x == Outer.FIRST", each("x == Heir.B", "x == SECOND")) == exclusive
  expect sentences("def f(x):\n  class K: A = 1; B = 2\n  if x == K.A and x == K.B: show('a')")
    == []
}

test "a name that the file doesn't settle isn't linked" {
  rest = each(
    "def g(): K.B += 1",
    "def g(k): k.B = 1",
    "def g(): setattr(K, 'B', 1)",
    "for name in names: setattr(K, name, 1)",
    "def load(target, name): setattr(target, name, 1)\nload(K, name)",
    "def g():\n  global K\n  K = other",
    "from other import K",
    "if c:\n  class K: A = 1; B = 1",
  )
  expect outcomes("class K: A = 1; B = 2\n{rest}", "x == K.A", "x == K.B") == unlinked
}

test "a number that a class's body doesn't settle isn't linked" {
  rest = each(
    "B = setting()",
    "B = other.B",
    "B = 2\n  if c: B = 1",
    "if c: B = 2",
    "B = True",
    "B = 9 ** 9 ** 9",
    // This is deeper than the 100 levels that named_choices.py works out.
    "B = {"0 + ".repeat(2000)}1",
    "B = 2\n  @classmethod\n  def load(cls, name): setattr(cls, name, 1)",
  )
  expect outcomes("class K:\n  A = 1\n  {rest}", "x == K.A", "x == K.B") == unlinked
}

test "a parameter with a class's name isn't that class" {
  expect sentences("class K: A = 1; B = 2\ndef f(x, K):\n  if x == K.A and x == K.B: show('a')")
    == ["a"]
}

test "through self, a number may be an instance's own or an heir's" {
  method = "  def f(self, x):\n    if x == self.A and x == self.B: show('a')"
  expect sentences("class K:\n  A = 1; B = 2\n{method}") == []
  expect sentences("@dataclass\nclass K:\n  A = 1; B: ClassVar[int] = 2\n{method}") == []
  expect sentences(
    each(
      "class K:\n  A = 1; B = 2\n{method}\nclass Heir(K): B = 1",
      "class K:\n  A = 1; B = 2\n{method}\nclass Mixin: B = 1\nclass Heir(Mixin, K): pass",
      "class K:\n  A = 1; B = 2\n{method}\n  def load(self, d): self.__dict__.update(d)",
      "@dataclass\nclass K:\n  A = 1; B: int = 2\n{method}",
      "class K:\n  A = 1; B = 2; state = A\n  def f(self):\n    if self.state == self.B: show('a')",
    )
  ) == ["a"]
}

test "a table's keys are choices, and the later of two names for one wins" {
  expect sentences(`
    class K: A = 0; B = 1; C = 1; LAST = -1
    WORDS = {K.A: "a", K.B: "b", K.C: "c"}
    def f(x):
        show(WORDS.get(x, "-") + ("!" if x == K.B else "."))
        show(WORDS[K.A] + ["d", "e", "f"][K.B] + ["d", "e", "f"][K.LAST])
    `)
    == ["-.", "a.", "aef", "c!"]
}

test "unknown code may replace a choice in an attribute, but not the choice itself" {
  source = "class K: A = 1; B = 2; C = 3\n"
  start = each("job.state = K.A", "job.state = K.A if c else K.B")
  expect sentences("{source}{start}\nif job.state == K.C: show('a')") == []
  expect sentences("{source}{start}\nwait()\nif job.state == K.C: show('a')") == ["a"]
  expect sentences("{source}K.A.log()\nif x == K.A and x == K.B: show('a')") == []
  expect sentences("{source}n = K.A\nn += (size, [])[0]\nif K.A == 1: show('a')") == ["a"]
}

test "a named number in a sentence is still a blank" {
  source = "class K: MAX = 3\n"
  expect sentences(source + `show(f"At most {K.MAX}, " + "or %d" % K.MAX)`)
    == [`At most {K_MAX}, or {K_MAX}`]
  expect listed(source + `show("Wow" + "o" * K.MAX)`) == [`Wow{K_MAX}`]
  expect gaps(source + `show("Some text"[:K.MAX])`) == [:hidden_text]
}

test "an enumeration's members are constants, numbered by hand or automatically" {
  body = each(
    "A = 0; B = 1; C = 1",
    "A = auto(); B = auto(); C = B",
    "A = auto(); B = C = auto()",
    "A, B = auto(), auto(); _order_ = 'A B'; C = 2",
    "A = 1; C = 2; B: int = 2",
  )
  base = each("Enum", "IntEnum", "Flag", "IntFlag", "int, Enum", "str, Enum", "Base")
  source = "from enum import *\nclass Base(Enum): pass\nclass K({base}): {body}"
  expect outcomes(source, "x == K.A", "x == K.B") == exclusive
  expect outcomes(source, "x is K.C", "x is K.B") == same
  expect outcomes(source, "x.value == K.A.value", "x.value == K.B.value") == exclusive
}

test "auto() gives what Python's does" {
  imports = "import enum as e\nfrom enum import auto as new\n"
  body = "A = 2; B = new(); C = e.auto()"
  expect outcomes("{imports}class K(e.IntEnum): {body}", "x == K.C", "x == 4") == same
  expect outcomes("{imports}class K(e.IntFlag): {body}", "x == K.C", "x == 8") == same
  expect outcomes("{imports}class K(e.StrEnum): C = new()", "x == K.C", "x == 'c'") == same
}

test "members are only linked as every version of Python numbers them" {
  expect outcomes("class K(Enum): A = 5; B = 1; C = auto()", "x == K.C", "x == K.A") == exclusive
  expect outcomes("class K(Enum): A = 2; B = 1; C = auto()", "x == K.C", "x == K.A") == unlinked
  expect outcomes("class K(IntEnum): A = 5; B = 1; C = auto()", "x == K.C", "x == 6") == unlinked
}

test "a plain member isn't its number, or another enumeration's member" {
  source = "class K(Enum): A = 0\nclass L(Enum): A = 0\nclass N(IntEnum): A = 0"
  expect outcomes(source, "x == K.A", each("x == 0", "x == L.A", "x == N.A", "not x")) == exclusive
  expect outcomes(source, "x == N.A", "x == 0") == same
  expect outcomes(source, "x == N.A", "x") == exclusive
  expect outcomes("class K(Flag): A = 0", "x == K.A", "x").contains("ad")
}

test "an enumeration that makes or compares its own members isn't linked" {
  source = each(
    "class K(Enum):\n  A = 1; B = 2\n  def __eq__(self, other): return True",
    "class Base(Enum):\n  def __new__(cls, n): pass\nclass K(Base): A = 1; B = 2",
    "class K(Enum):\n  def _generate_next_value_(*_): return 1\n  A = auto(); B = auto()",
    "class K(Enum): X = other(); A = 1; B = auto()",
    "@dataclass(frozen=True)\nclass K(Enum): A = 1; B = 2",
    "from base import Enum\nclass K(Enum): A = auto(); B = auto()",
    "class K(Enum): A = 1; B = 2\nK.B = K.A",
  )
  expect outcomes(source, "x == K.A", "x == K.B") == unlinked
}

test "a member is linked though another object has an attribute of its name" {
  source = "class K(Enum): new = 1; sent = 2\ndef send(order): order.sent = True"
  expect outcomes(source, "x == K.new", "x == K.sent") == exclusive
}

test "a class with an imported base may or may not be an enumeration" {
  source = "from db import Base\nclass K(Base): A = 0; B = 2\nclass L(Base): A = 0"
  expect outcomes(source, "x == K.A", each("x == K.B", "x == 2", "x is None")) == exclusive
  expect outcomes(source, "x == K.A", each("x == L.A", "x == 0", "x")) == unlinked
  expect outcomes(source, "len(x) == K.B", "len(x) == K.A") == exclusive
  expect sentences(`
    class Order(models.Model):
        NEW, SENT = range(2)
        WORDS = {NEW: "new", SENT: "sent"}
        def tell(self):
            show(self.WORDS[self.status] + ("!" if self.status == self.SENT else "."))
    `)
    == ["new.", "sent!"]
}

test "variants come in the same order as for text constants" {
  function = `
    def describe(x): return {K.C: "c", K.A: "a"}.get(x, "other")
    def f(x, y):
        match y:
            case K.B | K.C: text = "m"
            case _: text = "n"
        show(describe(x) + text + ("i" if x in (K.A, K.B) else "") + ("j" if y is K.C else ""))
    `
  numbered = each("K: A = 3; B = 2; C = 1", "K(Enum): A = auto(); B = auto(); C = auto()")
  expect report_on("f.py", "class {numbered}\n{function}")
    == report_on("f.py", "class K: A = 'a'; B = 'b'; C = 'c'\n{function}")
}

test "a member in a sentence is still a blank" {
  source = "class K({each("Enum", "IntEnum", "StrEnum")}): A = auto()\n"
  expect sentences(source + `show(f"It is {K.A}, {K.A.name} or {K.A.value}")`)
    == [`It is {K_A}, {A_name} or {A_value}`]
}

test "equal members of different classes aren't the same object" {
  source = "class K(IntEnum): A = 1\nclass L(IntEnum): A = 1\nclass N: A = 1"
  expect outcomes(source, "x == K.A", each("x == L.A", "x == N.A", "x is K.A")) == same
  expect outcomes(source, "x is K.A", each("x is L.A", "x is N.A", "x is True")) == exclusive
  expect outcomes(source, "x is K.A", each("x == L.A", "x == 1")) == "ac bc bd"
  expect outcomes(source, "K.A is L.A", "K.A == L.A") == "bc"
  expect outcomes(source, "x is N.A", "x == 1") == same
  expect outcomes("{source}\ny = K.A", "x is True", "x == 1") == "ac bc bd"
}

test "a look-alike that's met late brings back what was ruled out" {
  expect sentences(`
    class K(IntEnum): A = 1
    class L(IntEnum): A = 1
    def f(x):
        text = "one" if x == K.A else "other"
        if x is K.A: text += " of K"
        elif x is L.A: text += " of L"
        show(text)
    `)
    == ["one", "one of K", "one of L", "other"]
}

test "a look-alike of another value changes nothing" {
  expect sentences(`
    class K(IntEnum): A = 1
    class L(IntEnum): A = 1
    if x == K.A and y == L.A and n == 1: show("a" if x is K.A else "b")
    `)
    == ["a"]
}

test "membership of a named group is linked" {
  group = each(
    "G = (K.A, K.B, None)\nlog(G)",
    "G = [K.A, K.B]\nfor k in G: log(len(G))",
    "G = frozenset(\{K.A}) | \{K.B}",
    "F = [K.A]\nG = [*F, K.B]",
  )
  source = "class K({each("Enum", "")}): A = 1; B = 2; C = 3\n{group}"
  expect outcomes(source, "x in G", "x == K.C") == exclusive
  expect outcomes(source, "x == K.B", "x not in G") == exclusive
  expect outcomes("class K: A, B, C = range(3); G = (A, B)", "x in K.G", "x == K.C") == exclusive
}

test "a group that may be filled isn't" {
  group = each(
    "G = [K.A]\ndef add(k): G.append(k)",
    "G = \{K.A}\ndef load(): fill(G)",
    "G = H = [K.A]\ndef load(): fill(H)",
    "G = (K.A, other)",
    "G = (K.A,)\ndef add(k):\n  global G\n  G += (k,)",
  )
  expect outcomes("class K(Enum): A = 1; B = 2\n{group}", "x in G", "x == K.B") == unlinked
}

test "a value that's a negative choice picks from the end of a list" {
  last = each("class K(IntEnum): LAST = -1", "class K(Imported): LAST = -1", "class K: LAST = -1")
  pick = `show(["a", "b"][x] + ("!" if x == K.LAST else "."))`
  expect sentences("{last}\n{pick}") == ["a.", "b!", "b."]
  expect sentences("{last}\nif x == K.LAST: show(['a', 'b'][x])") == ["b"]
}

test "an enumeration may be made by a call" {
  members = each("'A, B C'", "['A', 'B']", "\{'A': 1, 'B': 2}", "[('A', 1), ('B', 2)]")
  source = "K = enum.IntEnum('K', {members})"
  expect outcomes(source, "x == K.A", "x == K.B") == exclusive
  expect outcomes(source, "x == K.B", "x == 2") == same
  unsettled = each("names", "['A', 'B', *more]", "'A B', type=Odd", "\{'A': 1, 'B': setting}")
  expect outcomes("K = Enum('K', {unsettled})", "x == K.A", "x == K.B") == unlinked
}

test "a class that's put together in an odd way isn't linked" {
  source = each(
    "class K: A, *rest, B = range(5)",
    "class S(StrEnum): T = auto()\nclass K(Flag): A = S.T; B = auto()",
    "class K(StrEnum): A, x.y, B = auto(), auto(), auto()",
    "def load(cls): setattr(cls, name, 1)\n@load\nclass K: A = 1; B = 2",
  )
  expect outcomes(source, "x == K.A", "x == K.B") == unlinked
  expect outcomes("class M(type): pass\nclass K(metaclass=M): A = 0", "x == K.A", "x") == unlinked
}
