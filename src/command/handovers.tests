// Text that's handed to a helper by a call that isn't followed.
import server/scenarios { CommandResult }
import ./runner { run_on }

test "text that's handed to an object's method is marked" with scenarios {
  files = `
    # till.py
    class Dialogs:
        def oops(self, why):
            show("Oops, " + why)

    dialogs = Dialogs()

    def save():
        dialogs.oops("there is no ink")
        Dialogs().oops(why="there is no paper")
    `
  report = `
    till.py:3: show
      "Oops, {why}"  (1 word; line 3)

    till.py:8: show
      INCOMPLETE: some of its text passes through code that isn't followed

    till.py:9: show
      INCOMPLETE: some of its text passes through code that isn't followed

    Messages: 3 (2 incomplete)
    Variants: 1 different, of 1 listed
    Words to quote: at least 1

    `
  expect run_on(files, "-d show till.py") == CommandResult { stdout: report }
}

test "a helper that a test replaces still marks its callers" with scenarios {
  files = `
    # app/ui.py
    def warn(text):
        show("Warning: " + text)

    def save():
        warn("the file can't be saved")
    # app/orders.py
    import ui

    def pay():
        ui.warn("your card has expired")
    # app/test_ui.py
    import ui

    def test_save():
        ui.warn = lambda text: None
    `
  report = `
    app/orders.py:4: show
      INCOMPLETE: some of its text passes through code that isn't followed

    app/ui.py:2: show
      "Warning: {text}"  (1 word; line 2)

    app/ui.py:5: show
      INCOMPLETE: some of its text passes through code that isn't followed

    Messages: 3 (2 incomplete)
    Variants: 1 different, of 1 listed
    Words to quote: at least 1

    `
  expect run_on(files, "-d show --root app app") == CommandResult { stdout: report }
}

test "text that's handed to a decorated helper is marked" with scenarios {
  files = `
    # till.py
    @logged
    def warn(text):
        show("Warning: " + text)

    def save(full):
        why = "the disk is full" if full else "it went wrong"
        warn(why)
    `
  report = `
    till.py:3: show
      "Warning: {text}"  (1 word; line 3)

    till.py:7: show
      INCOMPLETE: some of its text passes through code that isn't followed

    Messages: 2 (1 incomplete)
    Variants: 1 different, of 1 listed
    Words to quote: at least 1

    `
  expect run_on(files, "-d show till.py") == CommandResult { stdout: report }
}

test "text that's handed to a method is marked, though the method's file isn't quoted"
    with scenarios {
  files = `
    # app/dialogs.py
    class Dialogs:
        def oops(self, why):
            self.tell("Oops, " + why)

        def tell(self, text):
            show(text + ".")
    # app/till.py
    class Till:
        def close(self):
            show("Closing the till")
            self.dialogs.oops("the drawer is open")
    `
  report = `
    app/till.py:3: show
      "Closing the till"  (3 words; line 3)

    app/till.py:4: show
      INCOMPLETE: some of its text passes through code that isn't followed

    Messages: 2 (1 incomplete)
    Variants: 1 different, of 1 listed
    Words to quote: at least 3

    `
  expect run_on(files, "-d show --root app app/till.py") == CommandResult { stdout: report }
}

test "text that's handed to an overridden method is marked" with scenarios {
  files = `
    # till.py
    class Screen:
        def fail(self, why):
            show("Sorry, " + why)

        def save(self):
            self.fail("the disk is full")

    class Kiosk(Screen):
        def fail(self, why):
            show("Ask for help: " + why)
    `
  report = `
    till.py:3: show
      "Sorry, {why}"  (1 word; line 3)

    till.py:6: show
      INCOMPLETE: some of its text passes through code that isn't followed

    till.py:10: show
      "Ask for help: {why}"  (3 words; line 10)

    Messages: 3 (1 incomplete)
    Variants: 2 different, of 2 listed
    Words to quote: at least 4

    `
  expect run_on(files, "-d show till.py") == CommandResult { stdout: report }
}

test "a blank, a lone word or an argument that isn't shown marks no call" with scenarios {
  files = `
    # till.py
    class Dialogs:
        def oops(self, why, note=None):
            record(note)
            show("Oops, " + why)

        def jam(self):
            self.oops("the paper is stuck")

    def save(dialogs, error, db):
        dialogs.oops(error)
        dialogs.oops("E42")
        dialogs.oops(error, "seen while saving")
        db.run("select name from orders")
    `
  report = `
    till.py:4: show
      "Oops, {why}"  (1 word; line 4)

    till.py:7: show
      "Oops, the paper is stuck"  (5 words; lines 4, 7)

    Messages: 2 (0 incomplete)
    Variants: 2 different, of 2 listed
    Words to quote: 6

    `
  expect run_on(files, "-d show till.py") == CommandResult { stdout: report }
}
