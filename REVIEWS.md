# Reviews

## 2027-01-08, at 95632e0
I tried about 200 hand-written messages: plurals, templates, tables, enumerations, closures, loops,
`match` and repeated conditions. I also tried `--words-only` with `--root`, `--csv` and
`--max-variants`, nested roots, links, a file that's cut short or named twice, other encodings, a full
disk, and a file of 40,000 messages (12 s). None of 607 files from Python's own library caused a panic,
and the slowest took 32 s. `--words-only` followed its own rule every time.

### Bugs, worst first
Run each with `-d show`. In all but 7, text that Python shows is neither listed nor marked, so a short
quote looks exact. The right answer is to list it, or to mark the message and say "at least". README.md
promises that for text that "is more than one word, or comes from one of the functions that were
read", and none of these is under "What can be missing with no mark".

**1. Text that goes through a call inside a file's top-level list or table is lost.**
```python
MENU = [dict(title="Open a file"), dict(title="Save the file")]
def menu():
    for item in MENU:
        show(f"- {item['title']}")
```
Python shows "- Open a file" and "- Save the file". The program lists `"- {item_title}"` with no mark,
and `Words to quote: 0`. With `--words-only`, the message is left out altogether. It's marked if `MENU`
is inside the function. `HELP = {"open": dedent("Opens a file")}` with `show("Help: " + HELP[k])` in a
function is lost too.

**2. An enumeration's text is lost when the member isn't named.**
```python
from enum import Enum
class Status(Enum):
    NEW = "waiting for payment"
    SENT = "on its way"
for status in Status:
    show(f"- {status.value}")
```
Python shows "- waiting for payment" and "- on its way", and NOTES.md says that such a member "stands
for that text". The program lists `"- {status_value}"` with no mark, and `Words to quote: 0`. With
`--words-only`, it's left out. `show(f"Your order is {order.status.value}.")` has no mark either.

**3. A sentence is lost after a `with` that swallows an error.**
```python
from contextlib import contextmanager
@contextmanager
def ignoring_errors():
    try: yield
    except OSError: pass
def save(path):
    outcome = "could not be saved"
    with ignoring_errors():
        open(path, "w")
        outcome = "was saved"
    show("Your file " + outcome)
save("no/such")
```
Python shows "Your file could not be saved". The program lists only "Your file was saved", with no mark
and no blank to hint at it.

**4. The words of a function that's called through a table are lost.**
```python
def hello(): return "Hello there"
def bye(): return "Good bye"
REPLIES = {"hi": hello, "bye": bye}
def reply(command):
    show("Bot: " + REPLIES[command]())
```
The sentences are "Bot: Hello there" and "Bot: Good bye". The program lists `"Bot: {REPLIES}"` with no
mark, and `Words to quote: 1`. Even `REPLIES["hi"]()` has no mark.

**5. The words of a class's `__str__` are lost.**
```python
class Basket:
    def __str__(self):
        return "an empty basket"
show(f"You have {Basket()}.")
```
Python shows "You have an empty basket." The program lists `"You have {Basket}."` with no mark, and
`Words to quote: 2`. So it is for `str(basket)`, and for `f"{self}"` in the class's own method.

**6. Text that's handed to a function which makes a callback is lost.**
```python
def make(what):
    def done():
        show("Finished " + what)
    return done
saved = make("saving your files")
saved()
```
Python shows "Finished saving your files". The program lists `"Finished {what}"` with no mark, and
`Words to quote: 1`. This is near README.md's limit for "a lambda that the helper leaves for later",
but here it's a named function, and the same file calls it.

**7. One unchanged condition is both true and false in a variant,** against SPEC.md and rule 1.
```python
def tell(event):
    match event:
        case {"count": 1}: subject = "The file"
        case _: subject = "The files"
    match event:
        case {"count": 1}: verb = "is"
        case _: verb = "are"
    show(f"{subject} {verb} gone")
```
The right answer is 2 variants and 8 words. The program also lists "The file are gone" and "The files
is gone", and charges 16 words, with no mark. It also lists all four for `case [_, *_]`, and for two
tests of `len(set(xs)) == 1`, `len(xs.split()) == 1` or `xs.isupper()` in one expression.

**8. Text that fills a template from `vars`, `__dict__` or `globals()` is lost.**
```python
class Order:
    def tell(self):
        self.state = "ready to ship"
        show("Your order is {state}".format(**vars(self)))
```
Python shows "Your order is ready to ship". The program lists `"Your order is {state}"` with no mark,
and `Words to quote: 3`. So it is for `% self.__dict__`, `% vars()` and `% globals()`, though
`% locals()` is followed and `{0.state}` is marked.

**9. A docstring that's shown is lost.**
```python
"""Copies your files to the server."""
show("Usage: " + __doc__)
```
Python shows "Usage: Copies your files to the server." The program lists `"Usage: {__doc__}"` with no
mark, and `Words to quote: 1`.

### For the owner to decide
These follow README.md or NOTES.md, but could hurt. None gets a mark.
- **`--words-only` hides the known gaps.** `show(f"{bold('Error')}: {x}")` is left out. So is
  `show(f"{item.title}: {item.price}")` where the file has `Item("fresh bread", 2)`. The row was the
  only hint of those words.
- **Dropping widths runs words together.** `"{:<10}{:<10}{:>8}".format("Item", "Quantity", "Total")` is
  listed as "ItemQuantityTotal", and charged as 1 word.
- **A list or a table of text is believed after a call.** After `random.shuffle(questions)`,
  `show("Question: " + questions[0])` lists only the first question. After `opts = {"mode": "fast"}` and
  `load(opts)`, a message under `if opts["mode"] == "slow":` is "never shown".
- **A nested function only sees a variable's last text.** If `step` is "reading the file" and later
  "writing the file", a callback that's handed over at both points lists only the second.
- **A position doesn't match a keyword.** With `-d showinfo:2`,
  `showinfo("Saved", message="Your copy was saved")` makes no message. There's no warning if another
  call passes its text by position.
- **A display function that's passed as a value makes no message,** as in
  `root.after(10, show, "Saved your file")` or `partial(show, "Saved your file")`.
- **A second caller's line isn't given.** If two functions in one file call `warn("no ink")`, the report
  has only the first one's line. The charge is right.
