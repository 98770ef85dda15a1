// Leaving out the messages that have nothing to translate.
import server/scenarios { CommandResult }
import ./runner { run_on }

const receipt = `
  # receipt.py
  def receipt(item, price):
      print("=" * 12)
      print("Thank you for your order")
      print(f"{item}: {price}")
      print("24/7")
  `

test "--words-only leaves out the messages that have no words" with scenarios {
  report = `
    receipt.py:3: print
      "Thank you for your order"  (5 words; line 3)

    receipt.py:5: print
      "24/7"  (1 word; line 5)

    Left out: 2 with no words
    Messages: 2 (0 incomplete)
    Variants: 2 different, of 2 listed
    Words to quote: 6

    `
  expect run_on(receipt, "-d print --words-only receipt.py") == CommandResult { stdout: report }
}

test "--words-only leaves the messages that have no words out of a spreadsheet" with scenarios {
  rows = `
    File,Line,Display,Variant,Words to quote,Source lines,Notes
    receipt.py,3,print,Thank you for your order,5,3,
    receipt.py,5,print,24/7,1,5,

    `
  totals = `
    Left out: 2 with no words
    Messages: 2 (0 incomplete)
    Variants: 2 different, of 2 listed
    Words to quote: 6

    `
  stdout = "\u{feff}" + rows.replace("\n", "\r\n")
  expect run_on(receipt, "-d print --words-only --csv receipt.py")
    == CommandResult { stdout, stderr: totals }
}

test "--words-only keeps a message with any word whole, and counts a repeat at one that stays"
    with scenarios {
  files = `
    # stock.py
    def stock(item, count):
        show(f"({item})")
        show(f"({item})" if count else f"{item} is sold out")
        show(f"{item} is sold out")
        show(f"({item})")
    `
  report = `
    stock.py:3: show
      "({item})"  (0 words; line 3)
      "{item} is sold out"  (3 words; line 3)

    stock.py:4: show
      "{item} is sold out"  (counted at stock.py:3; line 4)

    Left out: 2 with no words
    Messages: 2 (0 incomplete)
    Variants: 2 different, of 3 listed
    Words to quote: 3

    `
  expect run_on(files, "-d show --words-only stock.py") == CommandResult { stdout: report }
}

test "--words-only may leave out a helper's message and keep its caller's" with scenarios {
  files = `
    # rows.py
    def row(label, value):
        show(f"{label}: {value}")

    def totals(order):
        row("Amount due", order.total)
        row("#", order.number)
    `
  report = `
    rows.py:5: show
      "Amount due: {value}"  (2 words; lines 2, 5)

    Left out: 2 with no words
    Messages: 1 (0 incomplete)
    Variants: 1 different, of 1 listed
    Words to quote: 2

    `
  expect run_on(files, "-d show --words-only rows.py") == CommandResult { stdout: report }
}

test "--words-only may leave out one argument of a call and keep another" with scenarios {
  files = `
    # ask.py
    def confirm(name):
        ask("***", f"Delete {name}?")
    `
  report = `
    ask.py:2: ask
      "Delete {name}?"  (1 word; line 2)

    Left out: 1 with no words
    Messages: 1 (0 incomplete)
    Variants: 1 different, of 1 listed
    Words to quote: 1

    `
  expect run_on(files, "-d ask:1,2 --words-only ask.py") == CommandResult { stdout: report }
}

test "--words-only keeps a message that's never shown" with scenarios {
  files = `
    # debug.py
    DEBUG = False

    def start():
        if DEBUG:
            show("Tracing is on")
        show("Ready")
    `
  report = `
    debug.py:5: show
      never shown: the conditions that lead here can't all hold

    debug.py:6: show
      "Ready"  (1 word; line 6)

    Left out: 0 with no words
    Messages: 2 (0 incomplete)
    Variants: 1 different, of 1 listed
    Words to quote: 1

    `
  expect run_on(files, "-d show --words-only debug.py") == CommandResult { stdout: report }
}

const ruled_lines = `
  # lines.py
  def rule(is_double):
      show("====" if is_double else "----")
  `

test "a display isn't pointed out just because --words-only left out all its messages"
    with scenarios {
  report = `
    Left out: 1 with no words
    Messages: 0 (0 incomplete)
    Variants: 0 different, of 0 listed
    Words to quote: 0

    `
  expect run_on(ruled_lines, "-d show --words-only lines.py") == CommandResult { stdout: report }
}

test "without --words-only, nothing is left out" with scenarios {
  report = `
    lines.py:2: show
      "===="  (0 words; line 2)
      "----"  (0 words; line 2)

    Messages: 1 (0 incomplete)
    Variants: 2 different, of 2 listed
    Words to quote: 0

    `
  expect run_on(ruled_lines, "-d show lines.py") == CommandResult { stdout: report }
}

test "--words-only keeps a message whose words may be among the variants that aren't listed"
    with scenarios {
  files = `
    # stock.py
    show("-" if count else "Sold out")
    `
  report = `
    stock.py:1: show
      "-"  (0 words; line 1)
      INCOMPLETE: it has more variants than the limit

    Left out: 0 with no words
    Messages: 1 (1 incomplete)
    Variants: 1 different, of 1 listed
    Words to quote: at least 0

    `
  expect run_on(files, "-d show --words-only --max-variants 1 stock.py")
    == CommandResult { stdout: report }
}

test "--words-only keeps a mark, even if it has no variant or stands for a caller's error"
    with scenarios {
  files = `
    # till.py
    def say(error):
        show(error)

    class Dialogs:
        def oops(self, why):
            show(f"({why})")

    def pay(ui):
        try:
            ui.oops("there is no ink")
        except OSError as error:
            say(error)
            show(f"[{error}]")
    `
  report = `
    till.py:2: show
      "{error}"  (0 words; line 2)
      INCOMPLETE: its text comes from somewhere that isn't followed

    till.py:10: show
      INCOMPLETE: some of its text passes through code that isn't followed

    till.py:13: show
      "[{error}]"  (0 words; line 13)
      INCOMPLETE: some of its text passes through code that isn't followed

    Left out: 1 with no words
    Messages: 3 (3 incomplete)
    Variants: 2 different, of 2 listed
    Words to quote: at least 0

    `
  expect run_on(files, "-d show --words-only till.py") == CommandResult { stdout: report }
}

test "--words-only follows imports, and still names a skipped file and a misspelled display"
    with scenarios {
  files = `
    # app/main.py
    from rows import row
    row("#", number)
    row("Amount due", total)
    # app/rows.py
    def row(label, value):
        show(f"{label}: {value}")
    `
  stdout = `
    app/main.py:3: show
      "Amount due: {value}"  (2 words; line 3; app/rows.py:2)

    SKIPPED gone.py: no such file or folder

    Left out: 1 with no words
    Messages: 1 (0 incomplete)
    Variants: 1 different, of 1 listed
    Words to quote: at least 2

    `
  stderr = `
    reassemble: found no message for shwo
    reassemble: skipped gone.py: no such file or folder

    `
  arguments = "-d show -d shwo --words-only --root app app/main.py gone.py"
  expect run_on(files, arguments) == CommandResult { exit_code: 1, stdout, stderr }
}
