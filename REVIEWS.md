# Reviews
Bugs 1, 2, 7, 10, 11 and 12 have since been fixed, and bug 4's example is now marked. The rest are open.

## 2027-01-08, at 95632e0
I tried about 200 hand-written messages: plurals, templates, tables, enumerations, closures, loops,
`match` and repeated conditions. I also tried `--words-only` with `--root`, `--csv` and
`--max-variants`, nested roots, links, a file that's cut short or named twice, other encodings, a full
disk, and a file of 40,000 messages (12 s). None of 607 files from Python's own library caused a panic,
and the slowest took 32 s. `--words-only` followed its own rule every time.

### Bugs, worst first
Run each with `-d show`. In all but 7, text that Python shows is neither listed nor marked, so a short
quote looks exact. The right answer is to list it, or to mark the message and say "at least". README.md
promises that for text that "is more than one word, or comes from one of the functions that were
read", and none of these is under "What can be missing with no mark".

**1. Text that goes through a call inside a file's top-level list or table is lost.**
```python
MENU = [dict(title="Open a file"), dict(title="Save the file")]
def menu():
    for item in MENU:
        show(f"- {item['title']}")
```
Python shows "- Open a file" and "- Save the file". The program lists `"- {item_title}"` with no mark,
and `Words to quote: 0`. With `--words-only`, the message is left out altogether. It's marked if `MENU`
is inside the function. `HELP = {"open": dedent("Opens a file")}` with `show("Help: " + HELP[k])` in a
function is lost too.

**2. An enumeration's text is lost when the member isn't named.**
```python
from enum import Enum
class Status(Enum):
    NEW = "waiting for payment"
    SENT = "on its way"
for status in Status:
    show(f"- {status.value}")
```
Python shows "- waiting for payment" and "- on its way", and NOTES.md says that such a member "stands
for that text". The program lists `"- {status_value}"` with no mark, and `Words to quote: 0`. With
`--words-only`, it's left out. `show(f"Your order is {order.status.value}.")` has no mark either.

**3. A sentence is lost after a `with` that swallows an error.**
```python
from contextlib import contextmanager
@contextmanager
def ignoring_errors():
    try: yield
    except OSError: pass
def save(path):
    outcome = "could not be saved"
    with ignoring_errors():
        open(path, "w")
        outcome = "was saved"
    show("Your file " + outcome)
save("no/such")
```
Python shows "Your file could not be saved". The program lists only "Your file was saved", with no mark
and no blank to hint at it.

**4. The words of a function that's called through a table are lost.**
```python
def hello(): return "Hello there"
def bye(): return "Good bye"
REPLIES = {"hi": hello, "bye": bye}
def reply(command):
    show("Bot: " + REPLIES[command]())
```
The sentences are "Bot: Hello there" and "Bot: Good bye". The program lists `"Bot: {REPLIES}"` with no
mark, and `Words to quote: 1`. Even `REPLIES["hi"]()` has no mark.

**5. The words of a class's `__str__` are lost.**
```python
class Basket:
    def __str__(self):
        return "an empty basket"
show(f"You have {Basket()}.")
```
Python shows "You have an empty basket." The program lists `"You have {Basket}."` with no mark, and
`Words to quote: 2`. So it is for `str(basket)`, and for `f"{self}"` in the class's own method.

**6. Text that's handed to a function which makes a callback is lost.**
```python
def make(what):
    def done():
        show("Finished " + what)
    return done
saved = make("saving your files")
saved()
```
Python shows "Finished saving your files". The program lists `"Finished {what}"` with no mark, and
`Words to quote: 1`. This is near README.md's limit for "a lambda that the helper leaves for later",
but here it's a named function, and the same file calls it.

**7. One unchanged condition is both true and false in a variant,** against SPEC.md and rule 1.
```python
def tell(event):
    match event:
        case {"count": 1}: subject = "The file"
        case _: subject = "The files"
    match event:
        case {"count": 1}: verb = "is"
        case _: verb = "are"
    show(f"{subject} {verb} gone")
```
The right answer is 2 variants and 8 words. The program also lists "The file are gone" and "The files
is gone", and charges 16 words, with no mark. It also lists all four for `case [_, *_]`, and for two
tests of `len(set(xs)) == 1`, `len(xs.split()) == 1` or `xs.isupper()` in one expression.

**8. Text that fills a template from `vars`, `__dict__` or `globals()` is lost.**
```python
class Order:
    def tell(self):
        self.state = "ready to ship"
        show("Your order is {state}".format(**vars(self)))
```
Python shows "Your order is ready to ship". The program lists `"Your order is {state}"` with no mark,
and `Words to quote: 3`. So it is for `% self.__dict__`, `% vars()` and `% globals()`, though
`% locals()` is followed and `{0.state}` is marked.

**9. A docstring that's shown is lost.**
```python
"""Copies your files to the server."""
show("Usage: " + __doc__)
```
Python shows "Usage: Copies your files to the server." The program lists `"Usage: {__doc__}"` with no
mark, and `Words to quote: 1`.

### For the owner to decide
These follow README.md or NOTES.md, but could hurt. None gets a mark.
- **`--words-only` hides the known gaps.** `show(f"{bold('Error')}: {x}")` is left out. So is
  `show(f"{item.title}: {item.price}")` where the file has `Item("fresh bread", 2)`. The row was the
  only hint of those words.
- **Dropping widths runs words together.** `"{:<10}{:<10}{:>8}".format("Item", "Quantity", "Total")` is
  listed as "ItemQuantityTotal", and charged as 1 word.
- **A list or a table of text is believed after a call.** After `random.shuffle(questions)`,
  `show("Question: " + questions[0])` lists only the first question. After `opts = {"mode": "fast"}` and
  `load(opts)`, a message under `if opts["mode"] == "slow":` is "never shown".
- **A nested function only sees a variable's last text.** If `step` is "reading the file" and later
  "writing the file", a callback that's handed over at both points lists only the second.
- **A position doesn't match a keyword.** With `-d showinfo:2`,
  `showinfo("Saved", message="Your copy was saved")` makes no message. There's no warning if another
  call passes its text by position.
- **A display function that's passed as a value makes no message,** as in
  `root.after(10, show, "Saved your file")` or `partial(show, "Saved your file")`.
- **A second caller's line isn't given.** If two functions in one file call `warn("no ink")`, the report
  has only the first one's line. The charge is right.

## 2027-01-08, second review, at c150c40
I tried about 130 small programs, most of them beside what Python shows: inheritance, decorators, a
client's own translation helpers, library objects that hold text, fractions, and tables with unusual
keys. I also tried 14 projects with `--root` (circular imports, `__all__`, shadowed names), and 16 large
files, such as a table of 5,000 messages and a `match` with 1,500 cases. None caused a panic, and the
slowest took 4 s. The code hasn't changed since the first review, whose bugs aren't repeated here.

### Bugs, worst first
Run each with `-d show`. No message below gets a mark, so each quote looks exact. Where text is lost,
the right answer is to list it, or to mark the message and say "at least", as README.md promises.

**10. A client's own `tr` or `_` is quoted by its keys, and not its sentences.**
```python
TEXTS = {"saved": "Your file was saved to the server"}
def tr(key): return TEXTS[key]
show(tr("saved") + ".")
```
Python shows "Your file was saved to the server." Calls in the same file are followed, and that's
listed, for 7 words, if the function is named `t`. The program lists `"saved."` and charges 1 word. So
it is for a function named `_`, a method `self.tr`, and a `tr` that's imported under `--root`. Every
message of such an application would be wrong.

**11. A base class's text is listed where Python uses an override.**
```python
class Dialog:
    TITLE = "Please note"
    def open(self): show(self.TITLE + "!")
class Urgent:
    TITLE = "Act at once"
class Alarm(Urgent, Dialog): pass
Alarm().open()
```
Python shows "Act at once!", and NOTES.md says that a constant or a method "isn't followed if an heir
overrides it, or the file assigns it". The program lists only "Please note!". So it is if:
- `TITLE` is a method.
- The override is in `class Alarm(Dialog[int])`, with a generic `Dialog`.
- The override is in an heir that's defined under `if sys.platform == "linux":`.
- A method of `Dialog` calls `setattr(self, "TITLE", "Act at once")`.

With two bases that share one, the only sentence that's listed is one that can never be shown:
```python
class Dialog: TITLE = "Please note"
class Modal(Dialog): pass
class Urgent(Dialog): TITLE = "Act at once"
class Alarm(Modal, Urgent): pass
show(Alarm.TITLE + "!")
```
Python shows "Act at once!". The program lists "Please note!".

**12. Text that's put into an object, and comes back from its method, is lost.**
```python
from string import Template
def greet(name):
    show("Shop: " + Template("Hello $name, your order has shipped").substitute(name=name))
greet("Al")
```
Python shows "Shop: Hello Al, your order has shipped". The program lists `"Shop: {substitute}"` and
charges 1 word. If the only other text is `"\n"`, `--words-only` leaves the message out. The text is
lost too with a template's `render`, and with `out.write("Your report is ready")` and then
`show("> " + out.getvalue())` on an `io.StringIO`.

**13. Tests against a fraction aren't linked, so impossible sentences are charged.**
```python
def battery(level):
    show("Battery" + (" is low" if level < 0.2 else "") + (" is full" if level > 0.9 else ""))
```
The right answer is 3 variants and 7 words, since NOTES.md says that "tests of one value against
constants are linked", as they are for whole numbers. The program also lists "Battery is low is full",
and charges 12. It also takes `n == 0.5` and `n == 1` to be true together.

**14. A table with tuples for keys makes one unchanged condition both true and false.**
```python
WHO = {("m", True): "He is", ("m", False): "He was", ("f", True): "She is", ("f", False): "She was"}
def tell(sex, now):
    show(WHO[sex, now] + (" with his dog" if sex == "m" else " with her dog"))
```
SPEC.md allows 4 variants and 20 words. The program lists 8, such as "He is with her dog", and charges
40. Nor is `(a, b) == (1, 1)` linked with `a == 1`.

**15. The words that a decorator adds to a result are lost.**
```python
def polite(make):
    def wrapper(name): return "Please call " + make(name)
    return wrapper
@polite
def person(name): return name.title()
def tip(name): show("Tip: " + person(name))
tip("al")
```
Python shows "Tip: Please call Al". The program lists `"Tip: {name}"` and charges 1 word. The words of
a function that's registered with `singledispatch` are lost too.

**16. A class's text is lost when `getattr` reads it by a name that isn't written out.**
```python
class Texts:
    FULL = "the disk is full"
def fail(code): show("Error: " + getattr(Texts, code))
```
The sentence is "Error: the disk is full". The program lists `"Error: {Texts}"` and charges 1 word.

**17. A message is "never shown" after a call of a parameter or a variable named `quit` or `exit`.**
```python
def leave(quit):
    quit()
    show("Good bye now")
```
Python shows "Good bye now" for any callback that returns. The program says "never shown: the
conditions that lead here can't all hold", and charges nothing. So it is after `quit = self.window.close`.

**18. The words in a date's format are dropped.**
```python
def remind(due): show(f"Payment due {due:on %d %B at %H:%M}")
```
Python shows "Payment due on 08 January at 09:30". The program lists `"Payment due {due}"` and charges
2 words. NOTES.md only drops "widths, alignments and precisions", and such a format is marked in
`strftime`. It's lost in `str.format` too.

**19. A list that's built up by a comprehension isn't marked.**
```python
def route(stops):
    parts = ["Start here"]
    [parts.append("then go on") for stop in stops]
    show(" ".join(parts))
```
With two stops, Python shows "Start here then go on then go on". The program lists only the sentences
for no stops and for one, though README.md says that a message that's "built up in a loop" is marked.

### For the owner to decide
These follow README.md or NOTES.md, but could hurt. Only the last gets a mark.
- **A display function's own formatting isn't followed.** With `-d info`,
  `log.info("Job %s %s", n, "went well" if ok else "went badly")` lists "Job %s %s". Each `%s` is charged
  as a word, and neither ending is.
- **Naming a helper as a display function leaves its scraps apart.** If `warn(text)` shows
  `"Warning: " + text`, then `-d warn -d show` lists "no ink" and "Warning: {text}", and not the whole.
- **The first keyword is taken for the message.** `show(icon="warning", body="Your copy was saved")`
  lists "warning".
- **Text that reaches an attribute through a parameter covers some common styles.** It's lost with
  `TEXTS = SimpleNamespace(full="the disk is full")`, and with the file's own builder class, as in
  `b.add("Your order")`, `b.add("has shipped")` and `show("Shop: " + b.text())`.
- **Tests of known text get both answers.** `("an " if noun[0] in "aeiou" else "a ") + noun` lists and
  charges "a apple" and "an pear".
- **A table's keys are taken to differ.** `{n > 0: "warm today", n > 30: "hot today"}.get(True, "cold today")`
  never lists "hot today".
- **A loop that moves through states loses plain sentences.** In a game with 60 rooms, each under
  `elif room == ...` in one `while True:`, 116 of 120 messages list no variant, though each is one literal.
