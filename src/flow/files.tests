import ../helpers { across, messages_across }

// Ways for shop/main.py to import `TEXT` from shop/strings.py, each with how it's then written.
const ways: List<(Text, Text)> = [
  ("import shop.strings", "shop.strings.TEXT"),
  ("import shop.strings as s", "s.TEXT"),
  ("from shop import strings", "strings.TEXT"),
  ("from shop.strings import TEXT as T", "T"),
  ("from . import strings", "strings.TEXT"),
  ("from ..shop.strings import TEXT", "TEXT"),
  ("from passer import WORDS", "WORDS"),
  ("from passer import *", "WORDS"),
  ("import passer", "passer.WORDS"),
  ("import passer", "passer.strings.TEXT"),
]

test "imported text is followed, however it's imported" {
  (line, name) = each(ways)
  shown = "show('Got ' + {name})"
  main = each(
    "{line}\n{shown}",
    "def f(): {shown}\n{line}",
    "def f():\n  {line.replace("*", name)}\n  {shown}",
  )
  package = each("", "\n# shop/__init__.py", "\n# shop/__init__.py\nfrom . import strings")
  expect across("""
    # shop/main.py
    {main}
    # shop/strings.py
    TEXT = 'a b'
    # passer.py
    from shop import strings
    from shop.strings import TEXT as WORDS{package}
    """)
    == ["Got a b"]
}

test "a package comes before a file, and its own name before one of its files" {
  main =
    "# main.py\nfrom shop import strings\nshow(strings.TEXT)\n# shop/strings.py\nTEXT = 'file'\n"
  expect across("{main}# shop/strings/__init__.py\nTEXT = 'package'") == ["package"]
  expect across(`
    # main.py
    from shop import greet
    show(greet)
    # shop/__init__.py
    from .greet import greet
    # shop/greet.py
    greet = "Hello"
    `)
    == ["Hello"]
}

test "what no root has is a blank with its usual name, and so is a number" {
  line = each(
    "import vendor as s",
    "from .. import strings as s",
    "import strings as s",
    "import shop as s",
  )
  expect across("# main.py\n{line}\nshow(f'Got \{s.N} \{s.M}')\n# strings.py\nN = 3\n# shop/a.py")
    == [`Got {s_N} {s_M}`]
}

test "equal names stay apart, and the latest import or assignment wins" {
  expect across(`
    # main.py
    import a
    from a import TEXT
    show(TEXT + "1")
    from b import TEXT
    show(TEXT + "2" + a.TEXT)
    TEXT += "c"
    def f(a): show(TEXT + a.TEXT + "".join(a for a in ["3"]))
    # a.py
    TEXT = "a"
    # b.py
    TEXT = "b"
    `)
    == ["a1", "b2a", `bc{a_TEXT}3`]
}

test "a condition at the top of one file is linked with its tests in another" {
  expect across(`
    # main.py
    import strings
    def f(): show(strings.HELLO + (", sir" if strings.formal else ", mate"))
    # strings.py
    formal = ask()
    HELLO = "Good day" if formal else "Hi"
    `)
    == ["Good day, sir", "Hi, mate"]
}

test "files may read each other's globals as they start" {
  a = "# a.py\nx = ask()\nA = 'a' if x else 'b'\nimport b\nC = b.B + ('c' if x else 'd')\n"
  b = "# b.py\nimport a\nB = a.A + '-'\ndef later(): return a.C\n"
  main = "# main.py\nimport a, b\nshow({each("a.C", "b.later()")})\n"
  expect across(main + each(a + b, b + a)) == ["a-c", "b-d"]
}

test "a global that no order of the files has set is marked" {
  expect across("# a.py\nimport b\nA = b.B + ' a'\nshow(A)\n# b.py\nimport a\nB = a.A + ' b'")
    .has("INCOMPLETE")
}

const ui = `
  # ui.py
  def warn(text):
      show("Warning: " + text)
      show("Please call us.")
  def fail(): warn("it failed")
  def say(text): show(text)
  def tag(text): show(bold("Take note") + ": " + text)
  def run(callback): callback("now")
  `

test "a call lists the sentences that it completes, and not the other file's own" {
  main = "# main.py\nimport ui\n"
  expect across("{main}ui.warn('it broke')\nui.warn('it broke')\n{ui}") == ["Warning: it broke"]
  expect messages_across("{main}ui.fail()\nui.warn(reason)\nui.say(reason)\nui.tag(x)\n{ui}") == []
  expect across("{main}ui.fail()\nui.warn('it failed')\n{ui}") == ["Warning: it failed"]
  expect across("{main}def go(t): show('Go ' + t)\nui.run(go)\n{ui}") == ["Go now", `Go {t}`]
  expect across("{main}ui.run(ui.warn)\n{ui}") == ["Warning: now"]
}

test "a call is marked for text of its own that isn't followed, since the other file may not be quoted" {
  expect across("# main.py\nimport ui\nui.{each("warn", "say", "tag")}(bold('it broke'))\n{ui}")
    == ["INCOMPLETE"]
}

test "a call that fills a blank in another file's function changes nothing there" {
  expect across(`
    # main.py
    from ui import tell
    def f(user): tell(user, "password")
    # ui.py
    def tell(user, thing):
        title = "Mr" if user.is_male else "Ms"
        show(f"{title} {user.name()} lost " + ("his " if user.is_male else "her ") + thing)
    `)
    == [`Mr {user_name} lost his password`, `Ms {user_name} lost her password`]
}

test "a display function and gettext are known by any name that they're passed on by" {
  (line, name) =
    each([("from kit import say", "say"), ("import kit", "kit.say"), ("import kit", "kit.u.show")])
  expect across(
    """
      # main.py
      {line}
      from kit import t
      {name}(t('a b'))
      # kit.py
      import ui as u
      from ui import show as say
      from gettext import gettext as t{each("", "\n# ui.py\ndef show(text): pass")}
      """,
    each("show", "ui.show"),
  ) == ["a b"]
}

test "a setting is one unknown condition, under all of its names" {
  first = each(
    "TRIAL = False",
    "TRIAL = True",
    "TRIAL = None",
    "N, TRIAL = 1, False",
    "_PAID = True\nTRIAL = not _PAID",
  )
  name = each("T", "settings.TRIAL", "kit.TRIAL", "kit.FREE", "EDITION == 'trial'")
  expect across("""
    # main.py
    import kit, settings
    from settings import TRIAL as T, EDITION
    def f(): show(settings.verb() + (' for free' if {name} else ' now'))
    # kit.py
    from settings import TRIAL
    FREE = TRIAL
    # settings.py
    {first}
    EDITION = 'trial' if TRIAL else 'full'
    def verb(): return 'Try it' if TRIAL else 'Use it'
    """)
    == ["Try it for free", "Use it now"]
}

test "a setting isn't believed in its own file either, though a number, a text or an unread flag is" {
  own = `
    # settings.py
    DEBUG, QUIET, LEVEL, MODE = False, False, 0, "a"
    if DEBUG: show("Debug")
    if QUIET or LEVEL or MODE == "b": show("Never")
    # main.py
    import settings
    `
  expect across("{own}\nprint(settings.DEBUG, settings.LEVEL, settings.MODE)") == ["Debug"]
  expect across("{own}\nfrom settings import DEBUG") == ["Debug"]
  expect across(own) == []
}

test "a setting that a function assigns is still one condition" {
  expect across(`
    # main.py
    import settings
    from settings import TRIAL
    def start(): settings.TRIAL = True
    def f(): show(("a" if TRIAL else "b") + ("c" if settings.TRIAL else "d"))
    def g():
        settings.TRIAL = True
        if not TRIAL: show("Kept")
    # settings.py
    TRIAL = False
    `)
    == ["Kept", "ac", "bd"]
}

fn starred(kit: Str) -> List<Text> {
  across("""
    # main.py
    A, B, _C = 'a', 'b', 'c'
    from kit import *
    def f(): show(A + B + _C)
    # kit.py
    from more import *
    {kit}
    # more.py
    from kit import *
    A = 'A'
    """)
}

test "a star gives the names in `__all__`, or else the public ones" {
  all = each("B = 'B'\n_C = 'C'\n", "B, _C = 'B', 'C'\n")
  expect starred(all) == ["ABc"]
  expect starred("{all}__all__ = []") == ["abc"]
  listing = each(
    "= ('B', '_C')",
    "= ['B'] + ['_C']",
    "= ['B']\n__all__ += ['_C']",
    "= ['B']\n__all__.append('_C')",
  )
  expect starred("{all}__all__ {listing}") == ["aBC"]
}

test "each possibility is listed if the code doesn't settle what a star gives" {
  expect starred("if x: B = 'B'") == ["ABc", "Abc"]
  expect starred("B = 'B'\n__all__ = {each("names()", "['A']\nif x: __all__ += ['B']")}")
    == ["ABc", "Abc", "aBc", "abc"]
}

test "files that take each other's names keep `__all__`, assignments and a display's name" {
  files = `
    # main.py
    from kit import *
    def f(): show(A + B)
    # kit.py
    from main import *
    from ui import *
    # ui.py
    from kit import *
    __all__ = ["A", "show"]
    A, B = "a b", "c d"
    def show(text): pass
    `
  expect across(files, each("kit.show", "ui.show")) == [`a b{B}`]
  expect across("{files}\n# other.py\nimport kit\nkit.A = 'e f'").has("INCOMPLETE")
}

const languages = `
  # de.py
  HELLO, BYE = "Guten Tag", "Bis bald"
  def ask(what): show("Bitte " + what)
  # en.py
  HELLO, BYE = "Good day", "See you"
  def ask(what): show("Please " + what)
  `

// Ways to import one language or the other, each with what then comes before its names.
const either_language: List<(Text, Text)> = [
  ("if german: import de as s\nelse: import en as s", "s."),
  ("import de, en\ns = de if german else en", "s."),
  ("try: import de as s\nexcept ImportError: import en as s", "s."),
  ("try: from de import *\nexcept ImportError: from en import *", ""),
  ("from en import *\nif german: from de import HELLO, BYE, ask", ""),
]

test "each import that a name may come from is listed, and its names go together" {
  (choice, s) = each(either_language)
  (line, passer) = each([(choice, ""), ("from passer import *", choice)])
  main = "# main.py\n{line}\ndef f():\n  show({s}HELLO + '! ' + {s}BYE)\n  {s}ask('wait')"
  expect across("{main}\n# passer.py\n{passer}\n{languages}")
    == ["Bitte wait", "Good day! See you", "Guten Tag! Bis bald", "Please wait"]
}

test "a fallback for an import is listed too" {
  expect across(
    "# main.py\ntry: from en import BYE\nexcept ImportError: BYE = 'Bye'\nshow(BYE)\n{languages}"
  ) == ["Bye", "See you"]
  expect across(
    "# main.py\ntry: import en\nexcept ImportError: en = None\nif en: show(en.BYE)\n{languages}"
  ) == ["See you"]
  expect across(
    "# main.py\ntry: from vendor import BYE\nexcept ImportError: from en import BYE\nshow(BYE + '!')\n{languages}"
  ) == ["See you!", `{BYE}!`]
}

test "a function is called once, however many fallbacks lead to it" {
  last = each(4, 40)
  var files = "# main.py\nfrom m0 import ask\nask('wait')\n"
  for at in 0..last {
    files.add("# m{at}.py\ntry: from m{at + 1} import ask\nexcept: from m{at + 2} import ask\n")
  }

  files.add("# m{last}.py\nfrom de import ask\n# m{last + 1}.py\nfrom en import ask\n{languages}")
  expect across(files) == ["Bitte wait", "Please wait"]
}

test "a module that's used as a value marks what comes from it" {
  reading = each("getattr(en, key)", "\{1: en, 2: de}[key].BYE", "bye(en)", "vars(en)[key]")
  expect across(
    "# main.py\nimport de, en\ndef bye(s): return s.BYE\nshow({reading} + '!')\n{languages}"
  ).has("INCOMPLETE")
}

test "`getattr` and `setattr` read and assign a module's names" {
  main = "# main.py\nimport en\n"
  expect across("{main}show(getattr(en, 'BYE', 'Bye') + getattr(en, 'END', '!'))\n{languages}")
    == ["See you!", `See you{en}`]
  change = each(
    "setattr(en, 'BYE', x)",
    "setattr(en, key, x)",
    "vars(en).update(x)",
    "s = en if x else y\ns.BYE = 1",
  )
  expect across("{main}def f(): show(en.BYE + '!')\n# other.py\nimport en\n{change}\n{languages}")
    .has("INCOMPLETE")
}

// How many of the four pairs of answers are listed for two tests, with these files after main.py.
fn pairs(line: Str, first: Str, second: Str, files: Str) -> Int {
  across(
    "# main.py\n{line}\ndef f(k): show(('a' if {first} else 'b') + ('c' if {second} else 'd'))\n{files}"
  ).size
}

const models = `
  # models.py
  from base import Base, Enum, auto, FIRST
  class Kind(Base):
      A = auto()
      B = auto()
  class Other(Enum):
      A = 1
  class Size:
      A = FIRST
      B = FIRST + 1
  OPEN = [Kind.A]
  def is_b(k): return k is Kind.B
  # base.py
  from enum import Enum, auto
  import models
  FIRST = 1
  class Base(Enum): pass
  `

test "imported choices are linked, and two enumerations stay apart" {
  (line, m) = each([("import models", "models."), ("from models import *", "")])
  family = m + each("Kind", "Size")
  expect pairs(line, "k == {family}.A", "k == {family}.B", models) == 3
  expect pairs(line, "k in {m}OPEN", "{m}is_b(k)", models) == 3
  expect pairs(
    "{line}\nimport enum\nclass Own(enum.Enum): A = 1",
    "k is {m}{each("Kind", "Other")}.A",
    "k is Own.A",
    models,
  ) == 3
}

test "they aren't if any file may replace them, or the import isn't settled" {
  change = each(
    "models.Size.A = n",
    "models.Size = other",
    "setattr(models.Size, name, n)",
    "from models import Size as S\ndef g(): S.B += 1",
  )
  expect pairs(
    "import models",
    "k == models.Size.A",
    "k == models.Size.B",
    "{models}\n# third.py\nimport models\n{change}",
  ) == 4
  expect pairs(
    "from models import *",
    "k in OPEN",
    "k is Kind.B",
    "{models}\n# third.py\nimport models\nmodels.OPEN.append(k)",
  ) == 4
  expect pairs(
    "try: from vendor import Size\nexcept ImportError: from models import Size",
    "k == Size.A",
    "k == Size.B",
    models,
  ) == 4
}

test "through `self`, an heir in another file may replace a choice" {
  base = "# a.py\nclass A:\n  N = 1\n  def f(self):\n    if self.N == 2: show('Two')\n# b.py\nimport a\nclass B(a.A):\n  "
  expect across(base + each("N = 2", "def g(self): self.N = 2")) == ["Two"]
  expect across("{base}M = 2") == []
}

test "a function that's only passed on doesn't hold up the file that it reads" {
  a = "# a.py\nimport b\ndef later(): return b.B\nregister(later)\nA = 'a'\n"
  b = "# b.py\nimport a\nB = a.A + 'b'\n"
  expect across("# main.py\nimport b\nshow(b.B)\n" + each(a + b, b + a)) == ["ab"]
}

test "the walk ends if an attribute is read here before another file's code reads it" {
  expect across(`
    # main.py
    import ui
    def f(x):
        split = x.label.split
        ui.peek(x)
        show("Done")
    # ui.py
    def peek(x): return x.label
    def put(x): x.label = "some words"
    `)
    == ["Done"]
}
