// These tests run the real main on a simulated machine.
import server/scenarios { CommandResult, run_command }
import ./helpers

// Runs the command on a disk that has just these files. Each of them comes after a line such as
// "# shop/strings.py".
fn run_on(files: Str, arguments: Str) -> CommandResult {
  sections = helpers.sections_of(files)
  var outcome: CommandResult? = none
  scenarios.run(main, autostart: false, files: sections.map(x => (x.0[..], x.1.bytes)), () => {
    outcome = run_command(arguments)
  })

  outcome else panic("the scene has run")
}

const project = `
  # app/inbox.py
  def f(n):
      text = "1 message" if n == 1 else f"{n} messages"
      show("You have " + text)
  # app/more/again.py
  show('You have 1 message')
  if 0: show('Gone')
  # app/notes.txt
  show('not Python')
  # app/.venv/other.py
  show('not theirs')
  # odd.py
  show(' "a", b ' if c else '=1+' + x)
  # broken.py
  show('a'
  `

test "a folder's messages are listed, and a repeated variant is counted once" with scenarios {
  report = `
    app/inbox.py:3: show
      "You have 1 message"  (4 words; lines 2, 3)
      "You have {n} messages"  (3 words; lines 2, 3)

    app/more/again.py:1: show
      "You have 1 message"  (counted at app/inbox.py:3; line 1)

    app/more/again.py:2: show
      never shown: the conditions that lead here can't all hold

    Messages: 3 (0 incomplete)
    Variants: 2 different, of 3 listed
    Words to quote: 7

    `
  expect run_on(project, "-d show app/") == CommandResult { stdout: report }
}

test "a message with too many variants is marked, and so is the total" with scenarios {
  report = `
    app/inbox.py:3: show
      "You have 1 message"  (4 words; lines 2, 3)
      INCOMPLETE: it has more variants than the limit

    Messages: 1 (1 incomplete)
    Variants: 1 different, of 1 listed
    Words to quote: at least 4

    `
  expect run_on(project, "-d show --max-variants 1 app/inbox.py")
    == CommandResult { stdout: report }
}

test "a file that can't be read or parsed is named, and the rest are counted" with scenarios {
  result = run_on(project, "-d show broken.py gone.py app/inbox.py")
  expect result.exit_code == 1 and result.stdout.ends_with("Words to quote: at least 7\n")
  expect result.stdout.contains("SKIPPED broken.py: line 1: '(' was never closed\n")
  expect result.stderr == """
    reassemble: skipped broken.py: line 1: '(' was never closed
    reassemble: skipped gone.py: no such file or folder

    """
}

test "a misspelled display is pointed out, and bad options are refused" with scenarios {
  expect run_on(project, "-d shwo app").stderr == "reassemble: found no message for shwo\n"
  for arguments in ["app", "-d show", "-d show:0 app", "-d show --max-variants 0 app"] {
    result = run_on(project, arguments)
    expect result.exit_code == 2 and result.stdout == ""
  }
}

test "a root has to be a folder" with scenarios {
  for root in ["nowhere", "odd.py"] {
    result = run_on(project, "-d show --root app --root {root} app")
    expect result.exit_code == 2 and result.stdout == "" and result.stderr.contains("--root")
  }
}

test "only named files are quoted, each once by its first name, and any other may be skipped"
    with scenarios {
  report = `
    app//inbox.py:3: show
      "You have 1 message"  (4 words; lines 2, 3)
      "You have {n} messages"  (3 words; lines 2, 3)

    SKIPPED gone.py: no such file or folder

    SKIPPED ./broken.py: line 1: '(' was never closed

    Messages: 1 (0 incomplete)
    Variants: 2 different, of 2 listed
    Words to quote: at least 7

    `
  result = run_on(
    project,
    "-d show --root . --root app --root . app//inbox.py gone.py ./app/inbox.py gone.py",
  )
  expect result.stdout == report and result.exit_code == 1
  expect run_on(project, "-d show --root . broken.py .").stdout.count("SKIPPED") == 1
}

test "a spreadsheet has a row for each variant, and runs none as a formula" with scenarios {
  rows = `
    File,Line,Display,Variant,Words to quote,Source lines,Notes
    app/inbox.py,3,show,You have 1 message,4,"2, 3",
    app/inbox.py,3,show,You have {n} messages,3,"2, 3",
    app/more/again.py,1,show,You have 1 message,0,1,counted at app/inbox.py:3
    app/more/again.py,2,show,,0,,never shown: the conditions that lead here can't all hold
    "odd.py","1","show"," ""a"", b ","2","1",""
    "odd.py","1","show","'=1+{x}","1","1",""
    gone.py,,,,0,,SKIPPED: no such file or folder

    `
  result = run_on(project, "-d show --csv app odd.py gone.py")
  expect result.stdout == "\u{feff}" + rows.replace("\n", "\r\n")
  expect result.exit_code == 1 and result.stderr.contains("Words to quote: at least 10\n")
}

test "a call that fetches a blank leaves a plural's tests linked" with scenarios {
  files = `
    # locks.py
    from helpers import format_names

    def tell(files):
        head = "This file" if len(files) == 1 else "These files"
        names = format_names(files)
        show(head + (" is" if len(files) == 1 else " are") + " locked: " + names)
    `
  report = `
    locks.py:6: show
      "This file is locked: {names}"  (4 words; lines 4, 6)
      "These files are locked: {names}"  (4 words; lines 4, 6)

    Messages: 1 (0 incomplete)
    Variants: 2 different, of 2 listed
    Words to quote: 8

    `
  expect run_on(files, "-d show locks.py") == CommandResult { stdout: report }
}

test "a method that fetches a blank leaves its object's tests linked" with scenarios {
  files = `
    # account.py
    def tell(user):
        title = "Mr" if user.is_male else "Ms"
        name = user.full_name()
        show(f"{title} {name} changed " + ("his" if user.is_male else "her") + " password.")
    `
  report = `
    account.py:4: show
      "Mr {name} changed his password."  (4 words; lines 2, 4)
      "Ms {name} changed her password."  (4 words; lines 2, 4)

    Messages: 1 (0 incomplete)
    Variants: 2 different, of 2 listed
    Words to quote: 8

    `
  expect run_on(files, "-d show account.py") == CommandResult { stdout: report }
}

test "so does a call that's written inside the message" with scenarios {
  files = `
    # cart.py
    def tell(cart):
        text = "One item" if cart.count == 1 else "Some items"
        text += f" worth {cart.total()} "
        show(text + ("is" if cart.count == 1 else "are") + " here.")
    `
  report = `
    cart.py:4: show
      "One item worth {cart_total} is here."  (5 words; lines 2, 3, 4)
      "Some items worth {cart_total} are here."  (5 words; lines 2, 3, 4)

    Messages: 1 (0 incomplete)
    Variants: 2 different, of 2 listed
    Words to quote: 10

    `
  expect run_on(files, "-d show cart.py") == CommandResult { stdout: report }
}

test "but not if the message could then never be shown" with scenarios {
  files = `
    # order.py
    def tell(order):
        if order.status == "new":
            receipt = order.send()
            if order.status == "sent":
                show(f"Your order is on its way, with receipt {receipt}.")
    `
  report = `
    order.py:5: show
      "Your order is on its way, with receipt {receipt}."  (8 words; line 5)

    Messages: 1 (0 incomplete)
    Variants: 1 different, of 1 listed
    Words to quote: 8

    `
  expect run_on(files, "-d show order.py") == CommandResult { stdout: report }
}

test "nor if a piece of its text would be dropped" with scenarios {
  files = `
    # form.py
    def tell(form):
        if not form.ok:
            fixes = form.repair()
            show(f"After {fixes} fixes, the form is " + ("now valid." if form.ok else "still wrong."))
    `
  report = `
    form.py:4: show
      "After {fixes} fixes, the form is now valid."  (7 words; line 4)
      "After {fixes} fixes, the form is still wrong."  (7 words; line 4)

    Messages: 1 (0 incomplete)
    Variants: 2 different, of 2 listed
    Words to quote: 14

    `
  expect run_on(files, "-d show form.py") == CommandResult { stdout: report }
}

test "a call whose result isn't a blank may still change its object" with scenarios {
  files = `
    # door.py
    def tell(door):
        was = "open" if door.is_open else "shut"
        name = door.label()
        ok = door.operate()
        show(f"{name} was {was}, and is " + ("open." if door.is_open else "shut."))
    `
  report = `
    door.py:5: show
      "{name} was open, and is open."  (5 words; lines 2, 5)
      "{name} was open, and is shut."  (5 words; lines 2, 5)
      "{name} was shut, and is open."  (5 words; lines 2, 5)
      "{name} was shut, and is shut."  (5 words; lines 2, 5)

    Messages: 1 (0 incomplete)
    Variants: 4 different, of 4 listed
    Words to quote: 20

    `
  expect run_on(files, "-d show door.py") == CommandResult { stdout: report }
}

test "a blank in one variant is enough for all of them" with scenarios {
  files = `
    # tabs.py
    class Tabs(Window):
        def tell(self, verbose):
            head = "This tab" if self.count == 1 else "These tabs"
            title = self.get_title()
            text = head + (" closes" if self.count == 1 else " close")
            show(text + (f" with {title}." if verbose else " now."))
    `
  report = `
    tabs.py:6: show
      "This tab closes with {title}."  (4 words; lines 3, 5, 6)
      "This tab closes now."  (4 words; lines 3, 5, 6)
      "These tabs close with {title}."  (4 words; lines 3, 5, 6)
      "These tabs close now."  (4 words; lines 3, 5, 6)

    Messages: 1 (0 incomplete)
    Variants: 4 different, of 4 listed
    Words to quote: 16

    `
  expect run_on(files, "-d show tabs.py") == CommandResult { stdout: report }
}

test "+= leaves a tuple alone, and |= changes a table under all its names" with scenarios {
  files = `
    # inplace.py
    def sign():
        short = ("Thank you",)
        long = short
        long += ("come again",)
        show(", ".join(short))

    def label():
        labels = {"ok": "All is well"}
        mine = labels
        mine |= {"ok": "All is fine"}
        show(labels["ok"])
    `
  report = `
    inplace.py:5: show
      "Thank you"  (2 words; lines 2, 5)

    inplace.py:11: show
      "All is fine"  (3 words; lines 10, 11)

    Messages: 2 (0 incomplete)
    Variants: 2 different, of 2 listed
    Words to quote: 5

    `
  expect run_on(files, "-d show inplace.py") == CommandResult { stdout: report }
}

test "a get that is assigned a second time has a new answer" with scenarios {
  files = `
    # retry.py
    def fetch(session, url):
        reply = session.get(url)
        if not reply.ok:
            reply = session.get(url)
            if reply.ok:
                show("It worked on the second try.")

    def take(queue):
        first = queue.get()
        second = queue.get()
        if first is None and second is not None:
            show("Only the second job came.")
    `
  report = `
    retry.py:6: show
      "It worked on the second try."  (6 words; line 6)

    retry.py:12: show
      "Only the second job came."  (5 words; line 12)

    Messages: 2 (0 incomplete)
    Variants: 2 different, of 2 listed
    Words to quote: 11

    `
  expect run_on(files, "-d show retry.py") == CommandResult { stdout: report }
}

test "every other get is linked, even across two calls of one helper" with scenarios {
  files = `
    # settings.py
    def greet(settings):
        formal = settings.get("formal")
        text = "Good day" if formal else "Hi"
        show(text + (", sir." if settings.get("formal") else ", mate."))

    def pick(settings, yes, no):
        formal = settings.get("formal")
        return yes if formal else no

    def leave(settings):
        show(pick(settings, "Goodbye", "Bye") + pick(settings, ", sir.", ", mate."))
    `
  report = `
    settings.py:4: show
      "Good day, sir."  (3 words; lines 3, 4)
      "Hi, mate."  (2 words; lines 3, 4)

    settings.py:11: show
      "Goodbye, sir."  (2 words; line 11)
      "Bye, mate."  (2 words; line 11)

    Messages: 2 (0 incomplete)
    Variants: 4 different, of 4 listed
    Words to quote: 9

    `
  expect run_on(files, "-d show settings.py") == CommandResult { stdout: report }
}

test "a property is asked anew after a change to its object, and is otherwise linked"
    with scenarios {
  files = `
    # cart.py
    class Cart:
        @property
        def is_full(self):
            return len(self.items) >= self.limit

        def add(self, item):
            if not self.is_full:
                self.items.append(item)
                if self.is_full:
                    show("Your cart is now full.")

        def describe(self):
            text = "The cart is full" if self.is_full else "The cart has room"
            show(text + (", so pay." if self.is_full else ", so shop."))
    `
  report = `
    cart.py:10: show
      "Your cart is now full."  (5 words; line 10)

    cart.py:14: show
      "The cart is full, so pay."  (6 words; lines 13, 14)
      "The cart has room, so shop."  (6 words; lines 13, 14)

    Messages: 2 (0 incomplete)
    Variants: 3 different, of 3 listed
    Words to quote: 17

    `
  expect run_on(files, "-d show cart.py") == CommandResult { stdout: report }
}

test "text that one function stores and another shows marks its message" with scenarios {
  files = `
    # stored.py
    STATUS = ""

    def fail():
        global STATUS
        STATUS = "The upload has failed"

    def report():
        show("Status: " + STATUS)

    class Dialog:
        def __init__(self, name):
            self.action = "save the file"
            self.name = name

        def ask(self):
            show("Do you want to " + self.action + "?")

        def greet(self):
            show("Hello " + self.name)
    `
  report = `
    stored.py:8: show
      "Status: {STATUS}"  (1 word; line 8)
      INCOMPLETE: some of its text passes through code that isn't followed

    stored.py:16: show
      "Do you want to {action}?"  (4 words; line 16)
      INCOMPLETE: some of its text passes through code that isn't followed

    stored.py:19: show
      "Hello {name}"  (1 word; line 19)

    Messages: 3 (2 incomplete)
    Variants: 3 different, of 3 listed
    Words to quote: at least 6

    `
  expect run_on(files, "-d show stored.py") == CommandResult { stdout: report }
}

test "text that's added to a list in a table is listed" with scenarios {
  files = `
    # groups.py
    def save(strict):
        groups = {"errors": [], "warnings": []}
        level = "errors" if strict else "warnings"
        groups[level].append("the name is missing")
        if groups["errors"]:
            show("Can't save: " + ", ".join(groups["errors"]))
        else:
            show("Saved, but " + ", ".join(groups["warnings"]))
    `
  report = `
    groups.py:6: show
      "Can't save: the name is missing"  (6 words; lines 4, 6)

    groups.py:8: show
      "Saved, but the name is missing"  (6 words; lines 4, 8)

    Messages: 2 (0 incomplete)
    Variants: 2 different, of 2 listed
    Words to quote: 12

    `
  expect run_on(files, "-d show groups.py") == CommandResult { stdout: report }
}

test "a list is one list however it's reached, and a copy is another" with scenarios {
  files = `
    # shared.py
    def greet():
        formal = ["Dear friend"]
        casual = ["Hi"]
        for parts in (formal, casual):
            parts.append("welcome back")
        show(", ".join(formal))

    def check():
        errors = []
        result = {"errors": errors}
        errors.append("the date is wrong")
        show("Problems: " + ", ".join(result["errors"]))

    def copied():
        first = ["Good morning"]
        result = {"lines": list(first)}
        first.append("and goodbye")
        show(" ".join(result["lines"]))
    `
  report = `
    shared.py:6: show
      "Dear friend, welcome back"  (4 words; lines 2, 5, 6)

    shared.py:12: show
      "Problems: the date is wrong"  (5 words; lines 11, 12)

    shared.py:18: show
      "Good morning"  (2 words; lines 15, 18)

    Messages: 3 (0 incomplete)
    Variants: 3 different, of 3 listed
    Words to quote: 11

    `
  expect run_on(files, "-d show shared.py") == CommandResult { stdout: report }
}

test "a set's items may be equal, and a loop's item may be any of a list's" with scenarios {
  files = `
    # small.py
    def compare(old, new):
        if len({old, new}) == 1:
            show("Nothing has changed.")

    def settle(rows):
        if rows[0].late:
            for row in rows:
                row.late = False
            if not rows[0].late:
                show("The first row is settled.")
    `
  report = `
    small.py:3: show
      "Nothing has changed."  (3 words; line 3)

    small.py:10: show
      "The first row is settled."  (5 words; line 10)

    Messages: 2 (0 incomplete)
    Variants: 2 different, of 2 listed
    Words to quote: 8

    `
  expect run_on(files, "-d show small.py") == CommandResult { stdout: report }
}

test "imported text, templates and tables are followed, with their files' lines" with scenarios {
  files = `
    # shop/__init__.py
    # shop/strings.py
    DISK_FULL = "the disk is full"
    UNUSED = "there is no connection"
    SAVED = "Saved {count} of your orders to {place}."
    LABELS = {"new": "has been received", "sent": "is on its way"}
    LIMIT = 20
    # shop/orders.py
    import shop.strings
    from . import strings
    from .strings import LABELS as STATES

    def save(n, order):
        show("Can't save, because " + strings.DISK_FULL + ".")
        show(shop.strings.SAVED.format(count=n, place=order.place))
        show("Your order " + STATES[order.state] + ".")
        show(f"You may have {strings.LIMIT} orders.")
    `
  report = `
    shop/orders.py:6: show
      "Can't save, because the disk is full."  (7 words; line 6; shop/strings.py:1)

    shop/orders.py:7: show
      "Saved {count} of your orders to {place}."  (5 words; line 7; shop/strings.py:3)

    shop/orders.py:8: show
      "Your order has been received."  (5 words; line 8; shop/strings.py:4)
      "Your order is on its way."  (6 words; line 8; shop/strings.py:4)

    shop/orders.py:9: show
      "You may have {strings_LIMIT} orders."  (4 words; line 9)

    Messages: 4 (0 incomplete)
    Variants: 5 different, of 5 listed
    Words to quote: 27

    `
  expect run_on(files, "-d show --root . shop") == CommandResult { stdout: report }
}

test "an imported function's text is listed, and so is what a call completes" with scenarios {
  files = `
    # app/words.py
    def plural(n, one, many):
        return one if n == 1 else many

    def reason(error):
        if error.full:
            return "the disk is full"
        return "something went wrong"
    # app/ui.py
    def warn(text):
        show("Warning: " + text)
    # app/orders.py
    import words as w
    from ui import warn

    def save(n, error):
        show(f"{n} {w.plural(n, 'order', 'orders')} {'was' if n == 1 else 'were'} saved.")
        warn("can't print, as " + w.reason(error))
    `
  report = `
    app/orders.py:5: show
      "{n} order was saved."  (3 words; line 5)
      "{n} orders were saved."  (3 words; line 5)

    app/orders.py:6: show
      "Warning: can't print, as the disk is full"  (8 words; line 6; app/ui.py:2; app/words.py:6)
      "Warning: can't print, as something went wrong"  (7 words; line 6; app/ui.py:2; app/words.py:7)

    app/ui.py:2: show
      "Warning: {text}"  (1 word; line 2)

    Messages: 3 (0 incomplete)
    Variants: 5 different, of 5 listed
    Words to quote: 22

    `
  expect run_on(files, "-d show --root app app") == CommandResult { stdout: report }
}

test "imported choices and settings are linked" with scenarios {
  files = `
    # app/models.py
    import enum

    class Kind(enum.Enum):
        PERSON = 1
        FIRM = 2
    # app/settings.py
    TRIAL = False

    def edition():
        return "trial" if TRIAL else "full"
    # app/bill.py
    import settings
    from models import Kind
    from settings import TRIAL, edition

    def pay(who):
        text = "Dear customer, " if who.kind == Kind.PERSON else "Hello, "
        show(text + ("your firm has paid." if who.kind == Kind.FIRM else "you have paid."))

    def offer():
        text = "Try the " if settings.TRIAL else "Enjoy the "
        show(text + edition() + (" edition for free." if TRIAL else " edition."))
    `
  report = `
    app/bill.py:7: show
      "Dear customer, you have paid."  (5 words; lines 6, 7)
      "Hello, your firm has paid."  (5 words; lines 6, 7)
      "Hello, you have paid."  (4 words; lines 6, 7)

    app/bill.py:11: show
      "Try the trial edition for free."  (6 words; lines 10, 11; app/settings.py:4)
      "Enjoy the full edition."  (4 words; lines 10, 11; app/settings.py:4)

    Messages: 2 (0 incomplete)
    Variants: 5 different, of 5 listed
    Words to quote: 24

    `
  expect run_on(files, "-d show --root app app") == CommandResult { stdout: report }
}

test "a module is in the first root that has it, and a star goes by `__all__`" with scenarios {
  files = `
    # custom/texts.py
    HELLO = "Welcome back"
    # lib/texts.py
    HELLO = "Good day"
    # lib/kit/__init__.py
    from .labels import *
    # lib/kit/labels.py
    __all__ = ["BYE"]
    BYE = "See you soon"
    HELLO = "Hi there"
    # app/main.py
    from texts import HELLO
    from kit import *
    from vendor import THANKS

    def greet(name):
        show(f"{HELLO}, {name}!")
        show(BYE + ".")
        show("We say " + THANKS)

    def other(BYE):
        from kit.labels import HELLO
        show(HELLO + " and " + BYE)
    `
  report = `
    app/main.py:6: show
      "Welcome back, {name}!"  (2 words; line 6; custom/texts.py:1)

    app/main.py:7: show
      "See you soon."  (3 words; line 7; lib/kit/labels.py:2)

    app/main.py:8: show
      "We say {THANKS}"  (2 words; line 8)

    app/main.py:12: show
      "Hi there and {BYE}"  (3 words; line 12; lib/kit/labels.py:3)

    Messages: 4 (0 incomplete)
    Variants: 4 different, of 4 listed
    Words to quote: 10

    `
  expect run_on(files, "-d show --root custom --root lib app") == CommandResult { stdout: report }
}

test "a change from a file that isn't named marks the message" with scenarios {
  files = `
    # app/strings.py
    GREETING = "Good morning"
    LABELS = {"new": "has been received"}
    STATUS = "Not started"

    def set_status(code):
        global STATUS
        STATUS = code

    def report():
        show("Status: " + STATUS)
    # app/brand.py
    import strings

    def setup():
        strings.GREETING = "Hello there"
        strings.LABELS["sent"] = "is on its way"
    # app/orders.py
    import strings
    from strings import LABELS

    def tell(order):
        show(strings.GREETING + ", friend.")
        show("Your order " + LABELS[order.state] + ".")
    `
  report = `
    app/orders.py:5: show
      "{strings_GREETING}, friend."  (1 word; line 5)
      INCOMPLETE: some of its text passes through code that isn't followed

    app/orders.py:6: show
      "Your order has been received."  (5 words; line 6; app/strings.py:2)
      "Your order {LABELS}."  (2 words; line 6)
      INCOMPLETE: some of its text passes through code that isn't followed

    app/strings.py:10: show
      "Status: {STATUS}"  (1 word; line 10)
      INCOMPLETE: some of its text passes through code that isn't followed

    Messages: 3 (3 incomplete)
    Variants: 4 different, of 4 listed
    Words to quote: at least 9

    `
  expect run_on(files, "-d show --root app app/orders.py app/strings.py")
    == CommandResult { stdout: report }
}

test "an imported base is followed, unless an heir overrides it" with scenarios {
  files = `
    # app/base.py
    class Screen:
        TITLE = "Corner Shop"
        NOUN = "the file"

        def fail(self, why):
            show(self.TITLE + " can't go on: " + why)

        def done(self):
            show("Saved " + self.NOUN + ".")
    # app/photos.py
    from base import Screen

    class Photos(Screen):
        NOUN = "the photo"

        def save(self):
            self.fail("the disk is full")
    `
  report = `
    app/base.py:6: show
      "Corner Shop can't go on: {why}"  (5 words; lines 2, 6)

    app/base.py:9: show
      "Saved {NOUN}."  (1 word; line 9)
      INCOMPLETE: some of its text passes through code that isn't followed

    app/photos.py:7: show
      "Corner Shop can't go on: the disk is full"  (9 words; line 7; app/base.py:2, 6)

    Messages: 3 (1 incomplete)
    Variants: 3 different, of 3 listed
    Words to quote: at least 15

    `
  expect run_on(files, "-d show --root app app") == CommandResult { stdout: report }
}

test "files may import each other, and only the named ones are quoted" with scenarios {
  files = `
    # app/till.py
    import ui
    NAME = "Corner Shop"

    def start():
        show(ui.welcome() + "!")
        ui.warn("the till is open")
    # app/ui.py
    import till

    def welcome():
        return "Welcome to " + till.NAME

    def warn(text):
        show("Warning: " + text)
        show("Please call us.")
    # app/old.py
    def f(:
    `
  report = `
    app/till.py:5: show
      "Welcome to Corner Shop!"  (4 words; lines 2, 5; app/ui.py:4)

    app/till.py:6: show
      "Warning: the till is open"  (5 words; line 6; app/ui.py:7)

    SKIPPED app/old.py: line 1: invalid syntax

    Messages: 2 (0 incomplete)
    Variants: 2 different, of 2 listed
    Words to quote: at least 9

    `
  stderr = "reassemble: skipped app/old.py: line 1: invalid syntax\n"
  expect run_on(files, "-d show --root app app/till.py")
    == CommandResult { exit_code: 1, stdout: report, stderr }
}

test "a file outside the roots can import, and another file's lines are in the spreadsheet too"
    with scenarios {
  files = `
    # app/main.py
    import words
    from . import near
    show(words.A + near.B)
    # app/near.py
    B = 'b c'
    # lib/words.py

    A = 'Good day '
    `
  rows = run_on(files, "-d show --csv --root lib/ app").stdout.lines()
  expect rows[1..] == [`"app/main.py","3","show","Good day {near_B}","2","3; lib/words.py:2",""`]
}

test "text that's handed to an object's method is marked" with scenarios {
  files = `
    # till.py
    class Dialogs:
        def oops(self, why):
            show("Oops, " + why)

    dialogs = Dialogs()

    def save():
        dialogs.oops("there is no ink")
        Dialogs().oops(why="there is no paper")
    `
  report = `
    till.py:3: show
      "Oops, {why}"  (1 word; line 3)

    till.py:8: show
      INCOMPLETE: some of its text passes through code that isn't followed

    till.py:9: show
      INCOMPLETE: some of its text passes through code that isn't followed

    Messages: 3 (2 incomplete)
    Variants: 1 different, of 1 listed
    Words to quote: at least 1

    `
  expect run_on(files, "-d show till.py") == CommandResult { stdout: report }
}

test "a helper that a test replaces still marks its callers" with scenarios {
  files = `
    # app/ui.py
    def warn(text):
        show("Warning: " + text)

    def save():
        warn("the file can't be saved")
    # app/orders.py
    import ui

    def pay():
        ui.warn("your card has expired")
    # app/test_ui.py
    import ui

    def test_save():
        ui.warn = lambda text: None
    `
  report = `
    app/orders.py:4: show
      INCOMPLETE: some of its text passes through code that isn't followed

    app/ui.py:2: show
      "Warning: {text}"  (1 word; line 2)

    app/ui.py:5: show
      INCOMPLETE: some of its text passes through code that isn't followed

    Messages: 3 (2 incomplete)
    Variants: 1 different, of 1 listed
    Words to quote: at least 1

    `
  expect run_on(files, "-d show --root app app") == CommandResult { stdout: report }
}

test "text that's handed to a decorated helper is marked" with scenarios {
  files = `
    # till.py
    @logged
    def warn(text):
        show("Warning: " + text)

    def save(full):
        why = "the disk is full" if full else "it went wrong"
        warn(why)
    `
  report = `
    till.py:3: show
      "Warning: {text}"  (1 word; line 3)

    till.py:7: show
      INCOMPLETE: some of its text passes through code that isn't followed

    Messages: 2 (1 incomplete)
    Variants: 1 different, of 1 listed
    Words to quote: at least 1

    `
  expect run_on(files, "-d show till.py") == CommandResult { stdout: report }
}

test "a method may be in a file that isn't quoted" with scenarios {
  files = `
    # app/dialogs.py
    class Dialogs:
        def oops(self, why):
            self.tell("Oops, " + why)

        def tell(self, text):
            show(text + ".")
    # app/till.py
    class Till:
        def close(self):
            show("Closing the till")
            self.dialogs.oops("the drawer is open")
    `
  report = `
    app/till.py:3: show
      "Closing the till"  (3 words; line 3)

    app/till.py:4: show
      INCOMPLETE: some of its text passes through code that isn't followed

    Messages: 2 (1 incomplete)
    Variants: 1 different, of 1 listed
    Words to quote: at least 3

    `
  expect run_on(files, "-d show --root app app/till.py") == CommandResult { stdout: report }
}

test "text that's handed to an overridden method is marked" with scenarios {
  files = `
    # till.py
    class Screen:
        def fail(self, why):
            show("Sorry, " + why)

        def save(self):
            self.fail("the disk is full")

    class Kiosk(Screen):
        def fail(self, why):
            show("Ask for help: " + why)
    `
  report = `
    till.py:3: show
      "Sorry, {why}"  (1 word; line 3)

    till.py:6: show
      INCOMPLETE: some of its text passes through code that isn't followed

    till.py:10: show
      "Ask for help: {why}"  (3 words; line 10)

    Messages: 3 (1 incomplete)
    Variants: 2 different, of 2 listed
    Words to quote: at least 4

    `
  expect run_on(files, "-d show till.py") == CommandResult { stdout: report }
}

test "a blank, a lone word or an argument that isn't shown marks no call" with scenarios {
  files = `
    # till.py
    class Dialogs:
        def oops(self, why, note=None):
            record(note)
            show("Oops, " + why)

        def jam(self):
            self.oops("the paper is stuck")

    def save(dialogs, error, db):
        dialogs.oops(error)
        dialogs.oops("E42")
        dialogs.oops(error, "seen while saving")
        db.run("select name from orders")
    `
  report = `
    till.py:4: show
      "Oops, {why}"  (1 word; line 4)

    till.py:7: show
      "Oops, the paper is stuck"  (5 words; lines 4, 7)

    Messages: 2 (0 incomplete)
    Variants: 2 different, of 2 listed
    Words to quote: 6

    `
  expect run_on(files, "-d show till.py") == CommandResult { stdout: report }
}

test "a message that shows a caught error is marked" with scenarios {
  files = `
    # bank.py
    class Overdrawn(Exception):
        pass

    def withdraw(account, amount):
        if amount <= 0:
            raise ValueError("the amount must be above zero")
        if amount > account.balance:
            raise Overdrawn("there isn't enough money in this account")
        account.balance -= amount

    def on_click(account, amount):
        try:
            withdraw(account, amount)
        except (ValueError, Overdrawn) as error:
            show(f"We couldn't pay you: {error}.")
    `
  report = `
    bank.py:15: show
      "We couldn't pay you: {error}."  (4 words; line 15)
      INCOMPLETE: some of its text passes through code that isn't followed

    Messages: 1 (1 incomplete)
    Variants: 1 different, of 1 listed
    Words to quote: at least 4

    `
  expect run_on(files, "-d show bank.py") == CommandResult { stdout: report }
}

test "an error is marked whoever raised it" with scenarios {
  files = `
    # till.py
    def load(path):
        try:
            return open(path).read()
        except OSError as error:
            show("Can't open %s: %s" % (path, error))
            show("Please try again")
    `
  report = `
    till.py:5: show
      "Can't open {path}: {error}"  (2 words; line 5)
      INCOMPLETE: some of its text passes through code that isn't followed

    till.py:6: show
      "Please try again"  (3 words; line 6)

    Messages: 2 (1 incomplete)
    Variants: 2 different, of 2 listed
    Words to quote: at least 5

    `
  expect run_on(files, "-d show till.py") == CommandResult { stdout: report }
}

test "an error's args and message are marked, and its other attributes aren't" with scenarios {
  files = `
    # till.py
    def save(order):
        try:
            order.save()
        except Exception as e:
            show("Not saved: " + e.args[0])
            show("Sorry, " + e.message)
            show(f"Check the file {e.filename}")
            show("Quote code %d" % e.errno)
    `
  report = `
    till.py:5: show
      "Not saved: {e_args}"  (2 words; line 5)
      INCOMPLETE: some of its text passes through code that isn't followed

    till.py:6: show
      "Sorry, {e_message}"  (1 word; line 6)
      INCOMPLETE: some of its text passes through code that isn't followed

    till.py:7: show
      "Check the file {e_filename}"  (3 words; line 7)

    till.py:8: show
      "Quote code {e_errno}"  (2 words; line 8)

    Messages: 4 (2 incomplete)
    Variants: 4 different, of 4 listed
    Words to quote: at least 8

    `
  expect run_on(files, "-d show till.py") == CommandResult { stdout: report }
}

test "an error that's kept in a variable is marked" with scenarios {
  files = `
    # app/errors.py
    class Expired(Exception):
        def __init__(self):
            super().__init__("your card has expired")
    # app/till.py
    from errors import Expired

    def pay(card):
        try:
            card.charge()
            outcome = "Thank you"
        except Expired as error:
            outcome = "Not paid: " + str(error)
        show(outcome + ".")
    `
  report = `
    app/till.py:9: show
      "Thank you."  (2 words; lines 6, 9)
      "Not paid: {error}."  (2 words; lines 8, 9)
      INCOMPLETE: some of its text passes through code that isn't followed

    Messages: 1 (1 incomplete)
    Variants: 2 different, of 2 listed
    Words to quote: at least 4

    `
  expect run_on(files, "-d show --root app app/till.py") == CommandResult { stdout: report }
}

test "an error that's handed to a helper is marked" with scenarios {
  files = `
    # till.py
    def warn(text):
        show("Warning: " + text)

    class Dialogs:
        def oops(self, why):
            show(f"Oops, {why}")

    def save(order, dialogs):
        try:
            order.save()
        except ValueError as error:
            warn(str(error))
        except KeyError as error:
            dialogs.oops(error)
        except OSError as error:
            show(str(error))
    `
  report = `
    till.py:2: show
      "Warning: {text}"  (1 word; line 2)

    till.py:6: show
      "Oops, {why}"  (1 word; line 6)

    till.py:12: show
      "Warning: {error}"  (1 word; lines 2, 12)
      INCOMPLETE: some of its text passes through code that isn't followed

    till.py:14: show
      INCOMPLETE: some of its text passes through code that isn't followed

    till.py:16: show
      "{error}"  (0 words; line 16)
      INCOMPLETE: some of its text passes through code that isn't followed

    Messages: 5 (3 incomplete)
    Variants: 4 different, of 4 listed
    Words to quote: at least 3

    `
  expect run_on(files, "-d show till.py") == CommandResult { stdout: report }
}

test "an error that isn't shown marks nothing" with scenarios {
  files = `
    # till.py
    def save(order):
        try:
            order.save()
        except OSError as error:
            record(error)
            text = "The disk is full" if error.errno == 28 else "It went wrong"
            show(text + ", " + order.owner)
            raise error

    def greet(error):
        show(f"Last code: {error}")
    `
  report = `
    till.py:7: show
      "The disk is full, {order_owner}"  (4 words; lines 6, 7)
      "It went wrong, {order_owner}"  (3 words; lines 6, 7)

    till.py:11: show
      "Last code: {error}"  (2 words; line 11)

    Messages: 2 (0 incomplete)
    Variants: 3 different, of 3 listed
    Words to quote: 9

    `
  expect run_on(files, "-d show till.py") == CommandResult { stdout: report }
}

test "naming an error's class lists the wording that's raised" with scenarios {
  files = `
    # bank.py
    class Overdrawn(Exception):
        pass

    def withdraw(account, amount):
        if amount <= 0:
            raise ValueError("the amount must be above zero")
        if amount > account.balance:
            raise Overdrawn("there isn't enough money in this account")
        account.balance -= amount

    def on_click(account, amount):
        try:
            withdraw(account, amount)
        except (ValueError, Overdrawn) as error:
            show(f"We couldn't pay you: {error}.")
    `
  report = `
    bank.py:6: ValueError
      "the amount must be above zero"  (6 words; line 6)

    bank.py:8: Overdrawn
      "there isn't enough money in this account"  (7 words; line 8)

    bank.py:15: show
      "We couldn't pay you: {error}."  (4 words; line 15)
      INCOMPLETE: some of its text passes through code that isn't followed

    Messages: 3 (1 incomplete)
    Variants: 3 different, of 3 listed
    Words to quote: at least 17

    `
  expect run_on(files, "-d show -d ValueError -d Overdrawn bank.py")
    == CommandResult { stdout: report }
}

const receipt = `
  # receipt.py
  def receipt(item, price):
      print("=" * 12)
      print("Thank you for your order")
      print(f"{item}: {price}")
      print("24/7")
  `

test "--words-only leaves out the messages that have no words" with scenarios {
  report = `
    receipt.py:3: print
      "Thank you for your order"  (5 words; line 3)

    receipt.py:5: print
      "24/7"  (1 word; line 5)

    Left out: 2 with no words
    Messages: 2 (0 incomplete)
    Variants: 2 different, of 2 listed
    Words to quote: 6

    `
  expect run_on(receipt, "-d print --words-only receipt.py") == CommandResult { stdout: report }
}

test "it leaves them out of a spreadsheet too" with scenarios {
  rows = `
    File,Line,Display,Variant,Words to quote,Source lines,Notes
    receipt.py,3,print,Thank you for your order,5,3,
    receipt.py,5,print,24/7,1,5,

    `
  totals = `
    Left out: 2 with no words
    Messages: 2 (0 incomplete)
    Variants: 2 different, of 2 listed
    Words to quote: 6

    `
  stdout = "\u{feff}" + rows.replace("\n", "\r\n")
  expect run_on(receipt, "-d print --words-only --csv receipt.py")
    == CommandResult { stdout, stderr: totals }
}

test "a message with any word stays whole, and a repeat is counted at one that stays"
    with scenarios {
  files = `
    # stock.py
    def stock(item, count):
        show(f"({item})")
        show(f"({item})" if count else f"{item} is sold out")
        show(f"{item} is sold out")
        show(f"({item})")
    `
  report = `
    stock.py:3: show
      "({item})"  (0 words; line 3)
      "{item} is sold out"  (3 words; line 3)

    stock.py:4: show
      "{item} is sold out"  (counted at stock.py:3; line 4)

    Left out: 2 with no words
    Messages: 2 (0 incomplete)
    Variants: 2 different, of 3 listed
    Words to quote: 3

    `
  expect run_on(files, "-d show --words-only stock.py") == CommandResult { stdout: report }
}

test "a helper's message may go while its caller's stays" with scenarios {
  files = `
    # rows.py
    def row(label, value):
        show(f"{label}: {value}")

    def totals(order):
        row("Amount due", order.total)
        row("#", order.number)
    `
  report = `
    rows.py:5: show
      "Amount due: {value}"  (2 words; lines 2, 5)

    Left out: 2 with no words
    Messages: 1 (0 incomplete)
    Variants: 1 different, of 1 listed
    Words to quote: 2

    `
  expect run_on(files, "-d show --words-only rows.py") == CommandResult { stdout: report }
}

test "one argument of a call may go while another stays" with scenarios {
  files = `
    # ask.py
    def confirm(name):
        ask("***", f"Delete {name}?")
    `
  report = `
    ask.py:2: ask
      "Delete {name}?"  (1 word; line 2)

    Left out: 1 with no words
    Messages: 1 (0 incomplete)
    Variants: 1 different, of 1 listed
    Words to quote: 1

    `
  expect run_on(files, "-d ask:1,2 --words-only ask.py") == CommandResult { stdout: report }
}

test "a message that's never shown stays" with scenarios {
  files = `
    # debug.py
    DEBUG = False

    def start():
        if DEBUG:
            show("Tracing is on")
        show("Ready")
    `
  report = `
    debug.py:5: show
      never shown: the conditions that lead here can't all hold

    debug.py:6: show
      "Ready"  (1 word; line 6)

    Left out: 0 with no words
    Messages: 2 (0 incomplete)
    Variants: 1 different, of 1 listed
    Words to quote: 1

    `
  expect run_on(files, "-d show --words-only debug.py") == CommandResult { stdout: report }
}

const ruled_lines = `
  # lines.py
  def rule(is_double):
      show("====" if is_double else "----")
  `

test "a display whose messages were all left out isn't pointed out" with scenarios {
  report = `
    Left out: 1 with no words
    Messages: 0 (0 incomplete)
    Variants: 0 different, of 0 listed
    Words to quote: 0

    `
  expect run_on(ruled_lines, "-d show --words-only lines.py") == CommandResult { stdout: report }
}

test "without --words-only, nothing is left out" with scenarios {
  report = `
    lines.py:2: show
      "===="  (0 words; line 2)
      "----"  (0 words; line 2)

    Messages: 1 (0 incomplete)
    Variants: 2 different, of 2 listed
    Words to quote: 0

    `
  expect run_on(ruled_lines, "-d show lines.py") == CommandResult { stdout: report }
}

test "a message stays if its words may be among the variants that aren't listed" with scenarios {
  files = `
    # stock.py
    show("-" if count else "Sold out")
    `
  report = `
    stock.py:1: show
      "-"  (0 words; line 1)
      INCOMPLETE: it has more variants than the limit

    Left out: 0 with no words
    Messages: 1 (1 incomplete)
    Variants: 1 different, of 1 listed
    Words to quote: at least 0

    `
  expect run_on(files, "-d show --words-only --max-variants 1 stock.py")
    == CommandResult { stdout: report }
}

test "a mark stays, even if it has no variant or stands for a caller's error" with scenarios {
  files = `
    # till.py
    def say(error):
        show(error)

    class Dialogs:
        def oops(self, why):
            show(f"({why})")

    def pay(ui):
        try:
            ui.oops("there is no ink")
        except OSError as error:
            say(error)
            show(f"[{error}]")
    `
  report = `
    till.py:2: show
      "{error}"  (0 words; line 2)
      INCOMPLETE: its text comes from somewhere that isn't followed

    till.py:10: show
      INCOMPLETE: some of its text passes through code that isn't followed

    till.py:13: show
      "[{error}]"  (0 words; line 13)
      INCOMPLETE: some of its text passes through code that isn't followed

    Left out: 1 with no words
    Messages: 3 (3 incomplete)
    Variants: 2 different, of 2 listed
    Words to quote: at least 0

    `
  expect run_on(files, "-d show --words-only till.py") == CommandResult { stdout: report }
}

test "--words-only follows imports, and still names a skipped file and a misspelled display"
    with scenarios {
  files = `
    # app/main.py
    from rows import row
    row("#", number)
    row("Amount due", total)
    # app/rows.py
    def row(label, value):
        show(f"{label}: {value}")
    `
  stdout = `
    app/main.py:3: show
      "Amount due: {value}"  (2 words; line 3; app/rows.py:2)

    SKIPPED gone.py: no such file or folder

    Left out: 1 with no words
    Messages: 1 (0 incomplete)
    Variants: 1 different, of 1 listed
    Words to quote: at least 2

    `
  stderr = `
    reassemble: found no message for shwo
    reassemble: skipped gone.py: no such file or folder

    `
  arguments = "-d show -d shwo --words-only --root app app/main.py gone.py"
  expect run_on(files, arguments) == CommandResult { exit_code: 1, stdout, stderr }
}

test "a client's own translation helper is quoted by its sentences" with scenarios {
  files = `
    # texts.py
    TEXTS = {"saved": "Your file was saved to the server"}

    def tr(key):
        return TEXTS[key]

    def _(text):
        return load_catalog()[text]

    def done():
        show(tr("saved") + ".")
        show(_("Come back soon") + "!")
    `
  report = `
    texts.py:10: show
      "Your file was saved to the server."  (7 words; lines 1, 10)

    texts.py:11: show
      "Come back soon!"  (3 words; line 11)

    Messages: 2 (0 incomplete)
    Variants: 2 different, of 2 listed
    Words to quote: 10

    `
  expect run_on(files, "-d show texts.py") == CommandResult { stdout: report }
}

test "a mixin overrides text, and a class's name finds the base that supplies it" with scenarios {
  files = `
    # dialogs.py
    class Dialog:
        TITLE = "Please note"
        def open(self):
            show(self.TITLE + "!")

    class Urgent:
        TITLE = "Act at once"

    class Alarm(Urgent, Dialog):
        pass

    class Page:
        HINT = "Read this first"

    class Modal(Page):
        pass

    class Form(Page):
        HINT = "Fill in each field"

    class Signup(Modal, Form):
        pass

    Alarm().open()
    show(Signup.HINT + ".")
    `
  report = `
    dialogs.py:4: show
      "{TITLE}!"  (0 words; line 4)
      INCOMPLETE: some of its text passes through code that isn't followed

    dialogs.py:25: show
      "Fill in each field."  (4 words; lines 19, 25)

    Messages: 2 (1 incomplete)
    Variants: 2 different, of 2 listed
    Words to quote: at least 4

    `
  expect run_on(files, "-d show dialogs.py") == CommandResult { stdout: report }
}

test "a list's item is the same from either end" with scenarios {
  files = `
    # steps.py
    def unpack():
        steps = ["Open the box", "wait"]
        steps[1] = "call us"
        show("Finally " + steps[-1])

    def repack():
        steps = ["Close the box", "wait"]
        steps[-1] = "post it back"
        show("Then " + steps[1])
    `
  report = `
    steps.py:4: show
      "Finally call us"  (3 words; lines 3, 4)

    steps.py:9: show
      "Then post it back"  (4 words; lines 8, 9)

    Messages: 2 (0 incomplete)
    Variants: 2 different, of 2 listed
    Words to quote: 7

    `
  expect run_on(files, "-d show steps.py") == CommandResult { stdout: report }
}

test "a call inside a list or a table at the top of the file is marked" with scenarios {
  files = `
    # menu.py
    MENU = [dict(title="Open a file"), dict(title="Save the file")]
    HELP = {"open": tidy("Opens a file")}

    def menu():
        for item in MENU:
            show(f"- {item['title']}")

    def explain(topic):
        hint = HELP[topic]
        show(f"Help: {hint}")
    `
  report = `
    menu.py:6: show
      "- {item_title}"  (0 words; line 6)
      INCOMPLETE: some of its text passes through code that isn't followed

    menu.py:10: show
      "Help: {hint}"  (1 word; line 10)
      INCOMPLETE: some of its text passes through code that isn't followed

    Left out: 0 with no words
    Messages: 2 (2 incomplete)
    Variants: 2 different, of 2 listed
    Words to quote: at least 1

    `
  expect run_on(files, "-d show --words-only menu.py") == CommandResult { stdout: report }
}

test "text is marked in a loop's next round, and when a method gives it back" with scenarios {
  files = `
    # jobs.py
    import io

    def watch(job):
        note = job.note
        while job.busy():
            show("Status: " + note)
            note = wrap("still working on it")

    def fail():
        why = "the disk is full"
        reason = why.encode().decode()
        show("Oops, " + reason)

    def report():
        out = io.StringIO()
        out.write("Your report is ready")
        show("News: " + out.getvalue())
    `
  report = `
    jobs.py:6: show
      "Status: {note}"  (1 word; line 6)
      INCOMPLETE: some of its text passes through code that isn't followed

    jobs.py:12: show
      "Oops, {reason}"  (1 word; line 12)
      INCOMPLETE: some of its text passes through code that isn't followed

    jobs.py:17: show
      "News: {out_getvalue}"  (1 word; line 17)
      INCOMPLETE: some of its text passes through code that isn't followed

    Messages: 3 (3 incomplete)
    Variants: 3 different, of 3 listed
    Words to quote: at least 3

    `
  expect run_on(files, "-d show jobs.py") == CommandResult { stdout: report }
}

test "a value is marked where an enumeration has phrases" with scenarios {
  files = `
    # orders.py
    from enum import Enum

    class Status(Enum):
        NEW = "waiting for payment"
        SENT = "on its way"

    def tell(order):
        show(f"Your order is {order.status.value}.")
        show(f"Its number is {order.number}.")
    # sizes.py
    from enum import Enum

    class Size(Enum):
        SMALL = 1
        LARGE = 2

    def tell(box):
        show(f"Your box is size {box.size.value}.")
    `
  report = `
    orders.py:8: show
      "Your order is {status_value}."  (3 words; line 8)
      INCOMPLETE: some of its text passes through code that isn't followed

    orders.py:9: show
      "Its number is {order_number}."  (3 words; line 9)

    sizes.py:8: show
      "Your box is size {size_value}."  (4 words; line 8)

    Messages: 3 (1 incomplete)
    Variants: 3 different, of 3 listed
    Words to quote: at least 10

    `
  expect run_on(files, "-d show orders.py sizes.py") == CommandResult { stdout: report }
}

test "a repeated pattern, or a repeated test that only reads, has one answer" with scenarios {
  files = `
    # events.py
    def tell(event):
        match event:
            case {"count": 1}: subject = "The file"
            case _: subject = "The files"
        match event:
            case {"count": 1}: verb = "is"
            case _: verb = "are"
        show(f"{subject} {verb} gone")

    def tags(names):
        subject = "This tag" if len(set(names)) == 1 else "These tags"
        verb = "is" if len(set(names)) == 1 else "are"
        show(f"{subject} {verb} new")
    `
  report = `
    events.py:8: show
      "The file is gone"  (4 words; lines 3, 6, 8)
      "The files are gone"  (4 words; lines 4, 7, 8)

    events.py:13: show
      "This tag is new"  (4 words; lines 11, 12, 13)
      "These tags are new"  (4 words; lines 11, 12, 13)

    Messages: 2 (0 incomplete)
    Variants: 4 different, of 4 listed
    Words to quote: 16

    `
  expect run_on(files, "-d show events.py") == CommandResult { stdout: report }
}

test "a value isn't both less and greater than another" with scenarios {
  files = `
    # score.py
    def score(new, old):
        show("Your score" + (" went up" if new > old else "") + (" went down" if new < old else ""))
    `
  report = `
    score.py:2: show
      "Your score went up"  (4 words; line 2)
      "Your score went down"  (4 words; line 2)
      "Your score"  (2 words; line 2)

    Messages: 1 (0 incomplete)
    Variants: 3 different, of 3 listed
    Words to quote: 10

    `
  expect run_on(files, "-d show score.py") == CommandResult { stdout: report }
}
