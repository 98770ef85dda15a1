// Messages that show a caught error.
import server/scenarios { CommandResult }
import ./runner { run_on }

test "a message that shows a caught error is marked" with scenarios {
  files = `
    # bank.py
    class Overdrawn(Exception):
        pass

    def withdraw(account, amount):
        if amount <= 0:
            raise ValueError("the amount must be above zero")
        if amount > account.balance:
            raise Overdrawn("there isn't enough money in this account")
        account.balance -= amount

    def on_click(account, amount):
        try:
            withdraw(account, amount)
        except (ValueError, Overdrawn) as error:
            show(f"We couldn't pay you: {error}.")
    `
  report = `
    bank.py:15: show
      "We couldn't pay you: {error}."  (4 words; line 15)
      INCOMPLETE: some of its text passes through code that isn't followed

    Messages: 1 (1 incomplete)
    Variants: 1 different, of 1 listed
    Words to quote: at least 4

    `
  expect run_on(files, "-d show bank.py") == CommandResult { stdout: report }
}

test "an error is marked whoever raised it" with scenarios {
  files = `
    # till.py
    def load(path):
        try:
            return open(path).read()
        except OSError as error:
            show("Can't open %s: %s" % (path, error))
            show("Please try again")
    `
  report = `
    till.py:5: show
      "Can't open {path}: {error}"  (2 words; line 5)
      INCOMPLETE: some of its text passes through code that isn't followed

    till.py:6: show
      "Please try again"  (3 words; line 6)

    Messages: 2 (1 incomplete)
    Variants: 2 different, of 2 listed
    Words to quote: at least 5

    `
  expect run_on(files, "-d show till.py") == CommandResult { stdout: report }
}

test "an error's args and message are marked, and its other attributes aren't" with scenarios {
  files = `
    # till.py
    def save(order):
        try:
            order.save()
        except Exception as e:
            show("Not saved: " + e.args[0])
            show("Sorry, " + e.message)
            show(f"Check the file {e.filename}")
            show("Quote code %d" % e.errno)
    `
  report = `
    till.py:5: show
      "Not saved: {e_args}"  (2 words; line 5)
      INCOMPLETE: some of its text passes through code that isn't followed

    till.py:6: show
      "Sorry, {e_message}"  (1 word; line 6)
      INCOMPLETE: some of its text passes through code that isn't followed

    till.py:7: show
      "Check the file {e_filename}"  (3 words; line 7)

    till.py:8: show
      "Quote code {e_errno}"  (2 words; line 8)

    Messages: 4 (2 incomplete)
    Variants: 4 different, of 4 listed
    Words to quote: at least 8

    `
  expect run_on(files, "-d show till.py") == CommandResult { stdout: report }
}

test "an error that's kept in a variable is marked" with scenarios {
  files = `
    # app/errors.py
    class Expired(Exception):
        def __init__(self):
            super().__init__("your card has expired")
    # app/till.py
    from errors import Expired

    def pay(card):
        try:
            card.charge()
            outcome = "Thank you"
        except Expired as error:
            outcome = "Not paid: " + str(error)
        show(outcome + ".")
    `
  report = `
    app/till.py:9: show
      "Thank you."  (2 words; lines 6, 9)
      "Not paid: {error}."  (2 words; lines 8, 9)
      INCOMPLETE: some of its text passes through code that isn't followed

    Messages: 1 (1 incomplete)
    Variants: 2 different, of 2 listed
    Words to quote: at least 4

    `
  expect run_on(files, "-d show --root app app/till.py") == CommandResult { stdout: report }
}

test "an error that's handed to a helper is marked" with scenarios {
  files = `
    # till.py
    def warn(text):
        show("Warning: " + text)

    class Dialogs:
        def oops(self, why):
            show(f"Oops, {why}")

    def save(order, dialogs):
        try:
            order.save()
        except ValueError as error:
            warn(str(error))
        except KeyError as error:
            dialogs.oops(error)
        except OSError as error:
            show(str(error))
    `
  report = `
    till.py:2: show
      "Warning: {text}"  (1 word; line 2)

    till.py:6: show
      "Oops, {why}"  (1 word; line 6)

    till.py:12: show
      "Warning: {error}"  (1 word; lines 2, 12)
      INCOMPLETE: some of its text passes through code that isn't followed

    till.py:14: show
      INCOMPLETE: some of its text passes through code that isn't followed

    till.py:16: show
      "{error}"  (0 words; line 16)
      INCOMPLETE: some of its text passes through code that isn't followed

    Messages: 5 (3 incomplete)
    Variants: 4 different, of 4 listed
    Words to quote: at least 3

    `
  expect run_on(files, "-d show till.py") == CommandResult { stdout: report }
}

test "an error that isn't shown marks nothing" with scenarios {
  files = `
    # till.py
    def save(order):
        try:
            order.save()
        except OSError as error:
            record(error)
            text = "The disk is full" if error.errno == 28 else "It went wrong"
            show(text + ", " + order.owner)
            raise error

    def greet(error):
        show(f"Last code: {error}")
    `
  report = `
    till.py:7: show
      "The disk is full, {order_owner}"  (4 words; lines 6, 7)
      "It went wrong, {order_owner}"  (3 words; lines 6, 7)

    till.py:11: show
      "Last code: {error}"  (2 words; line 11)

    Messages: 2 (0 incomplete)
    Variants: 3 different, of 3 listed
    Words to quote: 9

    `
  expect run_on(files, "-d show till.py") == CommandResult { stdout: report }
}

test "naming an error's class lists the wording that's raised" with scenarios {
  files = `
    # bank.py
    class Overdrawn(Exception):
        pass

    def withdraw(account, amount):
        if amount <= 0:
            raise ValueError("the amount must be above zero")
        if amount > account.balance:
            raise Overdrawn("there isn't enough money in this account")
        account.balance -= amount

    def on_click(account, amount):
        try:
            withdraw(account, amount)
        except (ValueError, Overdrawn) as error:
            show(f"We couldn't pay you: {error}.")
    `
  report = `
    bank.py:6: ValueError
      "the amount must be above zero"  (6 words; line 6)

    bank.py:8: Overdrawn
      "there isn't enough money in this account"  (7 words; line 8)

    bank.py:15: show
      "We couldn't pay you: {error}."  (4 words; line 15)
      INCOMPLETE: some of its text passes through code that isn't followed

    Messages: 3 (1 incomplete)
    Variants: 3 different, of 3 listed
    Words to quote: at least 17

    `
  expect run_on(files, "-d show -d ValueError -d Overdrawn bank.py")
    == CommandResult { stdout: report }
}
