// Lists and tables that are changed, or reached in more than one way.
import server/scenarios { CommandResult }
import ./runner { run_on }

test "+= leaves a tuple alone, and |= changes a table under all its names" with scenarios {
  files = `
    # inplace.py
    def sign():
        short = ("Thank you",)
        long = short
        long += ("come again",)
        show(", ".join(short))

    def label():
        labels = {"ok": "All is well"}
        mine = labels
        mine |= {"ok": "All is fine"}
        show(labels["ok"])
    `
  report = `
    inplace.py:5: show
      "Thank you"  (2 words; lines 2, 5)

    inplace.py:11: show
      "All is fine"  (3 words; lines 10, 11)

    Messages: 2 (0 incomplete)
    Variants: 2 different, of 2 listed
    Words to quote: 5

    `
  expect run_on(files, "-d show inplace.py") == CommandResult { stdout: report }
}

test "text that's added to a list in a table is listed" with scenarios {
  files = `
    # groups.py
    def save(strict):
        groups = {"errors": [], "warnings": []}
        level = "errors" if strict else "warnings"
        groups[level].append("the name is missing")
        if groups["errors"]:
            show("Can't save: " + ", ".join(groups["errors"]))
        else:
            show("Saved, but " + ", ".join(groups["warnings"]))
    `
  report = `
    groups.py:6: show
      "Can't save: the name is missing"  (6 words; lines 4, 6)

    groups.py:8: show
      "Saved, but the name is missing"  (6 words; lines 4, 8)

    Messages: 2 (0 incomplete)
    Variants: 2 different, of 2 listed
    Words to quote: 12

    `
  expect run_on(files, "-d show groups.py") == CommandResult { stdout: report }
}

test "a list is one list however it's reached, and a copy is another" with scenarios {
  files = `
    # shared.py
    def greet():
        formal = ["Dear friend"]
        casual = ["Hi"]
        for parts in (formal, casual):
            parts.append("welcome back")
        show(", ".join(formal))

    def check():
        errors = []
        result = {"errors": errors}
        errors.append("the date is wrong")
        show("Problems: " + ", ".join(result["errors"]))

    def copied():
        first = ["Good morning"]
        result = {"lines": list(first)}
        first.append("and goodbye")
        show(" ".join(result["lines"]))
    `
  report = `
    shared.py:6: show
      "Dear friend, welcome back"  (4 words; lines 2, 5, 6)

    shared.py:12: show
      "Problems: the date is wrong"  (5 words; lines 11, 12)

    shared.py:18: show
      "Good morning"  (2 words; lines 15, 18)

    Messages: 3 (0 incomplete)
    Variants: 3 different, of 3 listed
    Words to quote: 11

    `
  expect run_on(files, "-d show shared.py") == CommandResult { stdout: report }
}

test "a list's item is the same from either end" with scenarios {
  files = `
    # steps.py
    def unpack():
        steps = ["Open the box", "wait"]
        steps[1] = "call us"
        show("Finally " + steps[-1])

    def repack():
        steps = ["Close the box", "wait"]
        steps[-1] = "post it back"
        show("Then " + steps[1])
    `
  report = `
    steps.py:4: show
      "Finally call us"  (3 words; lines 3, 4)

    steps.py:9: show
      "Then post it back"  (4 words; lines 8, 9)

    Messages: 2 (0 incomplete)
    Variants: 2 different, of 2 listed
    Words to quote: 7

    `
  expect run_on(files, "-d show steps.py") == CommandResult { stdout: report }
}
