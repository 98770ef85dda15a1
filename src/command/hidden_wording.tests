// Wording that comes to a message by a roundabout way, and has to be listed or marked.
import server/scenarios { CommandResult }
import ./runner { run_on }

test "text that one function stores and another shows marks its message" with scenarios {
  files = `
    # stored.py
    STATUS = ""

    def fail():
        global STATUS
        STATUS = "The upload has failed"

    def report():
        show("Status: " + STATUS)

    class Dialog:
        def __init__(self, name):
            self.action = "save the file"
            self.name = name

        def ask(self):
            show("Do you want to " + self.action + "?")

        def greet(self):
            show("Hello " + self.name)
    `
  report = `
    stored.py:8: show
      "Status: {STATUS}"  (1 word; line 8)
      INCOMPLETE: some of its text passes through code that isn't followed

    stored.py:16: show
      "Do you want to {action}?"  (4 words; line 16)
      INCOMPLETE: some of its text passes through code that isn't followed

    stored.py:19: show
      "Hello {name}"  (1 word; line 19)

    Messages: 3 (2 incomplete)
    Variants: 3 different, of 3 listed
    Words to quote: at least 6

    `
  expect run_on(files, "-d show stored.py") == CommandResult { stdout: report }
}

test "a client's own translation helper is quoted by its sentences" with scenarios {
  files = `
    # texts.py
    TEXTS = {"saved": "Your file was saved to the server"}

    def tr(key):
        return TEXTS[key]

    def _(text):
        return load_catalog()[text]

    def done():
        show(tr("saved") + ".")
        show(_("Come back soon") + "!")
    `
  report = `
    texts.py:10: show
      "Your file was saved to the server."  (7 words; lines 1, 10)

    texts.py:11: show
      "Come back soon!"  (3 words; line 11)

    Messages: 2 (0 incomplete)
    Variants: 2 different, of 2 listed
    Words to quote: 10

    `
  expect run_on(files, "-d show texts.py") == CommandResult { stdout: report }
}

test "a mixin overrides text, and a class's name finds the base that supplies it" with scenarios {
  files = `
    # dialogs.py
    class Dialog:
        TITLE = "Please note"
        def open(self):
            show(self.TITLE + "!")

    class Urgent:
        TITLE = "Act at once"

    class Alarm(Urgent, Dialog):
        pass

    class Page:
        HINT = "Read this first"

    class Modal(Page):
        pass

    class Form(Page):
        HINT = "Fill in each field"

    class Signup(Modal, Form):
        pass

    Alarm().open()
    show(Signup.HINT + ".")
    `
  report = `
    dialogs.py:4: show
      "{TITLE}!"  (0 words; line 4)
      INCOMPLETE: some of its text passes through code that isn't followed

    dialogs.py:25: show
      "Fill in each field."  (4 words; lines 19, 25)

    Messages: 2 (1 incomplete)
    Variants: 2 different, of 2 listed
    Words to quote: at least 4

    `
  expect run_on(files, "-d show dialogs.py") == CommandResult { stdout: report }
}

test "a call inside a list or a table at the top of the file is marked" with scenarios {
  files = `
    # menu.py
    MENU = [dict(title="Open a file"), dict(title="Save the file")]
    HELP = {"open": tidy("Opens a file")}

    def menu():
        for item in MENU:
            show(f"- {item['title']}")

    def explain(topic):
        hint = HELP[topic]
        show(f"Help: {hint}")
    `
  report = `
    menu.py:6: show
      "- {item_title}"  (0 words; line 6)
      INCOMPLETE: some of its text passes through code that isn't followed

    menu.py:10: show
      "Help: {hint}"  (1 word; line 10)
      INCOMPLETE: some of its text passes through code that isn't followed

    Left out: 0 with no words
    Messages: 2 (2 incomplete)
    Variants: 2 different, of 2 listed
    Words to quote: at least 1

    `
  expect run_on(files, "-d show --words-only menu.py") == CommandResult { stdout: report }
}

test "text is marked in a loop's next round, and when a method gives it back" with scenarios {
  files = `
    # jobs.py
    import io

    def watch(job):
        note = job.note
        while job.busy():
            show("Status: " + note)
            note = wrap("still working on it")

    def fail():
        why = "the disk is full"
        reason = why.encode().decode()
        show("Oops, " + reason)

    def report():
        out = io.StringIO()
        out.write("Your report is ready")
        show("News: " + out.getvalue())
    `
  report = `
    jobs.py:6: show
      "Status: {note}"  (1 word; line 6)
      INCOMPLETE: some of its text passes through code that isn't followed

    jobs.py:12: show
      "Oops, {reason}"  (1 word; line 12)
      INCOMPLETE: some of its text passes through code that isn't followed

    jobs.py:17: show
      "News: {out_getvalue}"  (1 word; line 17)
      INCOMPLETE: some of its text passes through code that isn't followed

    Messages: 3 (3 incomplete)
    Variants: 3 different, of 3 listed
    Words to quote: at least 3

    `
  expect run_on(files, "-d show jobs.py") == CommandResult { stdout: report }
}

test "a value is marked where an enumeration has phrases" with scenarios {
  files = `
    # orders.py
    from enum import Enum

    class Status(Enum):
        NEW = "waiting for payment"
        SENT = "on its way"

    def tell(order):
        show(f"Your order is {order.status.value}.")
        show(f"Its number is {order.number}.")
    # sizes.py
    from enum import Enum

    class Size(Enum):
        SMALL = 1
        LARGE = 2

    def tell(box):
        show(f"Your box is size {box.size.value}.")
    `
  report = `
    orders.py:8: show
      "Your order is {status_value}."  (3 words; line 8)
      INCOMPLETE: some of its text passes through code that isn't followed

    orders.py:9: show
      "Its number is {order_number}."  (3 words; line 9)

    sizes.py:8: show
      "Your box is size {size_value}."  (4 words; line 8)

    Messages: 3 (1 incomplete)
    Variants: 3 different, of 3 listed
    Words to quote: at least 10

    `
  expect run_on(files, "-d show orders.py sizes.py") == CommandResult { stdout: report }
}

test "a message that's built in a loop, and one that's only a blank, each say why they're marked"
    with scenarios {
  files = `
    # wait.py
    def wait(jobs):
        text = "Please wait"
        for job in jobs:
            text += " again"
        show(text)

    def echo(text):
        show(text)
    `
  report = `
    wait.py:5: show
      "Please wait"  (2 words; lines 2, 5)
      "Please wait again"  (3 words; lines 2, 4, 5)
      "Please wait again again"  (4 words; lines 2, 4, 5)
      INCOMPLETE: it's built up in a loop, which is followed for two rounds

    wait.py:8: show
      "{text}"  (0 words; line 8)
      INCOMPLETE: its text comes from somewhere that isn't followed

    Messages: 2 (2 incomplete)
    Variants: 4 different, of 4 listed
    Words to quote: at least 9

    `
  expect run_on(files, "-d show wait.py") == CommandResult { stdout: report }
}
