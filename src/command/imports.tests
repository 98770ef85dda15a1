// Following imports, with --root.
import server/scenarios { CommandResult }
import ./runner { run_on }

test "imported text, templates and tables are followed, with their files' lines" with scenarios {
  files = `
    # shop/__init__.py
    # shop/strings.py
    DISK_FULL = "the disk is full"
    UNUSED = "there is no connection"
    SAVED = "Saved {count} of your orders to {place}."
    LABELS = {"new": "has been received", "sent": "is on its way"}
    LIMIT = 20
    # shop/orders.py
    import shop.strings
    from . import strings
    from .strings import LABELS as STATES

    def save(n, order):
        show("Can't save, because " + strings.DISK_FULL + ".")
        show(shop.strings.SAVED.format(count=n, place=order.place))
        show("Your order " + STATES[order.state] + ".")
        show(f"You may have {strings.LIMIT} orders.")
    `
  report = `
    shop/orders.py:6: show
      "Can't save, because the disk is full."  (7 words; line 6; shop/strings.py:1)

    shop/orders.py:7: show
      "Saved {count} of your orders to {place}."  (5 words; line 7; shop/strings.py:3)

    shop/orders.py:8: show
      "Your order has been received."  (5 words; line 8; shop/strings.py:4)
      "Your order is on its way."  (6 words; line 8; shop/strings.py:4)

    shop/orders.py:9: show
      "You may have {strings_LIMIT} orders."  (4 words; line 9)

    Messages: 4 (0 incomplete)
    Variants: 5 different, of 5 listed
    Words to quote: 27

    `
  expect run_on(files, "-d show --root . shop") == CommandResult { stdout: report }
}

test "an imported function's text is listed, and so is what a call completes" with scenarios {
  files = `
    # app/words.py
    def plural(n, one, many):
        return one if n == 1 else many

    def reason(error):
        if error.full:
            return "the disk is full"
        return "something went wrong"
    # app/ui.py
    def warn(text):
        show("Warning: " + text)
    # app/orders.py
    import words as w
    from ui import warn

    def save(n, error):
        show(f"{n} {w.plural(n, 'order', 'orders')} {'was' if n == 1 else 'were'} saved.")
        warn("can't print, as " + w.reason(error))
    `
  report = `
    app/orders.py:5: show
      "{n} order was saved."  (3 words; line 5)
      "{n} orders were saved."  (3 words; line 5)

    app/orders.py:6: show
      "Warning: can't print, as the disk is full"  (8 words; line 6; app/ui.py:2; app/words.py:6)
      "Warning: can't print, as something went wrong"  (7 words; line 6; app/ui.py:2; app/words.py:7)

    app/ui.py:2: show
      "Warning: {text}"  (1 word; line 2)

    Messages: 3 (0 incomplete)
    Variants: 5 different, of 5 listed
    Words to quote: 22

    `
  expect run_on(files, "-d show --root app app") == CommandResult { stdout: report }
}

test "imported choices and settings are linked" with scenarios {
  files = `
    # app/models.py
    import enum

    class Kind(enum.Enum):
        PERSON = 1
        FIRM = 2
    # app/settings.py
    TRIAL = False

    def edition():
        return "trial" if TRIAL else "full"
    # app/bill.py
    import settings
    from models import Kind
    from settings import TRIAL, edition

    def pay(who):
        text = "Dear customer, " if who.kind == Kind.PERSON else "Hello, "
        show(text + ("your firm has paid." if who.kind == Kind.FIRM else "you have paid."))

    def offer():
        text = "Try the " if settings.TRIAL else "Enjoy the "
        show(text + edition() + (" edition for free." if TRIAL else " edition."))
    `
  report = `
    app/bill.py:7: show
      "Dear customer, you have paid."  (5 words; lines 6, 7)
      "Hello, your firm has paid."  (5 words; lines 6, 7)
      "Hello, you have paid."  (4 words; lines 6, 7)

    app/bill.py:11: show
      "Try the trial edition for free."  (6 words; lines 10, 11; app/settings.py:4)
      "Enjoy the full edition."  (4 words; lines 10, 11; app/settings.py:4)

    Messages: 2 (0 incomplete)
    Variants: 5 different, of 5 listed
    Words to quote: 24

    `
  expect run_on(files, "-d show --root app app") == CommandResult { stdout: report }
}

test "a module is in the first root that has it, and a star goes by `__all__`" with scenarios {
  files = `
    # custom/texts.py
    HELLO = "Welcome back"
    # lib/texts.py
    HELLO = "Good day"
    # lib/kit/__init__.py
    from .labels import *
    # lib/kit/labels.py
    __all__ = ["BYE"]
    BYE = "See you soon"
    HELLO = "Hi there"
    # app/main.py
    from texts import HELLO
    from kit import *
    from vendor import THANKS

    def greet(name):
        show(f"{HELLO}, {name}!")
        show(BYE + ".")
        show("We say " + THANKS)

    def other(BYE):
        from kit.labels import HELLO
        show(HELLO + " and " + BYE)
    `
  report = `
    app/main.py:6: show
      "Welcome back, {name}!"  (2 words; line 6; custom/texts.py:1)

    app/main.py:7: show
      "See you soon."  (3 words; line 7; lib/kit/labels.py:2)

    app/main.py:8: show
      "We say {THANKS}"  (2 words; line 8)

    app/main.py:12: show
      "Hi there and {BYE}"  (3 words; line 12; lib/kit/labels.py:3)

    Messages: 4 (0 incomplete)
    Variants: 4 different, of 4 listed
    Words to quote: 10

    `
  expect run_on(files, "-d show --root custom --root lib app") == CommandResult { stdout: report }
}

test "a change from a file that isn't named marks the message" with scenarios {
  files = `
    # app/strings.py
    GREETING = "Good morning"
    LABELS = {"new": "has been received"}
    STATUS = "Not started"

    def set_status(code):
        global STATUS
        STATUS = code

    def report():
        show("Status: " + STATUS)
    # app/brand.py
    import strings

    def setup():
        strings.GREETING = "Hello there"
        strings.LABELS["sent"] = "is on its way"
    # app/orders.py
    import strings
    from strings import LABELS

    def tell(order):
        show(strings.GREETING + ", friend.")
        show("Your order " + LABELS[order.state] + ".")
    `
  report = `
    app/orders.py:5: show
      "{strings_GREETING}, friend."  (1 word; line 5)
      INCOMPLETE: some of its text passes through code that isn't followed

    app/orders.py:6: show
      "Your order has been received."  (5 words; line 6; app/strings.py:2)
      "Your order {LABELS}."  (2 words; line 6)
      INCOMPLETE: some of its text passes through code that isn't followed

    app/strings.py:10: show
      "Status: {STATUS}"  (1 word; line 10)
      INCOMPLETE: some of its text passes through code that isn't followed

    Messages: 3 (3 incomplete)
    Variants: 4 different, of 4 listed
    Words to quote: at least 9

    `
  expect run_on(files, "-d show --root app app/orders.py app/strings.py")
    == CommandResult { stdout: report }
}

test "an imported base is followed, unless an heir overrides it" with scenarios {
  files = `
    # app/base.py
    class Screen:
        TITLE = "Corner Shop"
        NOUN = "the file"

        def fail(self, why):
            show(self.TITLE + " can't go on: " + why)

        def done(self):
            show("Saved " + self.NOUN + ".")
    # app/photos.py
    from base import Screen

    class Photos(Screen):
        NOUN = "the photo"

        def save(self):
            self.fail("the disk is full")
    `
  report = `
    app/base.py:6: show
      "Corner Shop can't go on: {why}"  (5 words; lines 2, 6)

    app/base.py:9: show
      "Saved {NOUN}."  (1 word; line 9)
      INCOMPLETE: some of its text passes through code that isn't followed

    app/photos.py:7: show
      "Corner Shop can't go on: the disk is full"  (9 words; line 7; app/base.py:2, 6)

    Messages: 3 (1 incomplete)
    Variants: 3 different, of 3 listed
    Words to quote: at least 15

    `
  expect run_on(files, "-d show --root app app") == CommandResult { stdout: report }
}

test "files may import each other, and only the named ones are quoted" with scenarios {
  files = `
    # app/till.py
    import ui
    NAME = "Corner Shop"

    def start():
        show(ui.welcome() + "!")
        ui.warn("the till is open")
    # app/ui.py
    import till

    def welcome():
        return "Welcome to " + till.NAME

    def warn(text):
        show("Warning: " + text)
        show("Please call us.")
    # app/old.py
    def f(:
    `
  report = `
    app/till.py:5: show
      "Welcome to Corner Shop!"  (4 words; lines 2, 5; app/ui.py:4)

    app/till.py:6: show
      "Warning: the till is open"  (5 words; line 6; app/ui.py:7)

    SKIPPED app/old.py: line 1: invalid syntax

    Messages: 2 (0 incomplete)
    Variants: 2 different, of 2 listed
    Words to quote: at least 9

    `
  stderr = "reassemble: skipped app/old.py: line 1: invalid syntax\n"
  expect run_on(files, "-d show --root app app/till.py")
    == CommandResult { exit_code: 1, stdout: report, stderr }
}

test "a file outside the roots can import, and the spreadsheet gives another file's lines"
    with scenarios {
  files = `
    # app/main.py
    import words
    from . import near
    show(words.A + near.B)
    # app/near.py
    B = 'b c'
    # lib/words.py

    A = 'Good day '
    `
  rows = run_on(files, "-d show --csv --root lib/ app").stdout.lines()
  expect rows[1..] == [`"app/main.py","3","show","Good day {near_B}","2","3; lib/words.py:2",""`]
}
