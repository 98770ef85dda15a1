// Which tests are linked, and when one is asked anew.
import server/scenarios { CommandResult }
import ./runner { run_on }

test "a get that is assigned a second time has a new answer" with scenarios {
  files = `
    # retry.py
    def fetch(session, url):
        reply = session.get(url)
        if not reply.ok:
            reply = session.get(url)
            if reply.ok:
                show("It worked on the second try.")

    def take(queue):
        first = queue.get()
        second = queue.get()
        if first is None and second is not None:
            show("Only the second job came.")
    `
  report = `
    retry.py:6: show
      "It worked on the second try."  (6 words; line 6)

    retry.py:12: show
      "Only the second job came."  (5 words; line 12)

    Messages: 2 (0 incomplete)
    Variants: 2 different, of 2 listed
    Words to quote: 11

    `
  expect run_on(files, "-d show retry.py") == CommandResult { stdout: report }
}

test "a get that isn't assigned twice is linked, even across two calls of one helper"
    with scenarios {
  files = `
    # settings.py
    def greet(settings):
        formal = settings.get("formal")
        text = "Good day" if formal else "Hi"
        show(text + (", sir." if settings.get("formal") else ", mate."))

    def pick(settings, yes, no):
        formal = settings.get("formal")
        return yes if formal else no

    def leave(settings):
        show(pick(settings, "Goodbye", "Bye") + pick(settings, ", sir.", ", mate."))
    `
  report = `
    settings.py:4: show
      "Good day, sir."  (3 words; lines 3, 4)
      "Hi, mate."  (2 words; lines 3, 4)

    settings.py:11: show
      "Goodbye, sir."  (2 words; line 11)
      "Bye, mate."  (2 words; line 11)

    Messages: 2 (0 incomplete)
    Variants: 4 different, of 4 listed
    Words to quote: 9

    `
  expect run_on(files, "-d show settings.py") == CommandResult { stdout: report }
}

test "a property is asked anew after a change to its object, and is otherwise linked"
    with scenarios {
  files = `
    # cart.py
    class Cart:
        @property
        def is_full(self):
            return len(self.items) >= self.limit

        def add(self, item):
            if not self.is_full:
                self.items.append(item)
                if self.is_full:
                    show("Your cart is now full.")

        def describe(self):
            text = "The cart is full" if self.is_full else "The cart has room"
            show(text + (", so pay." if self.is_full else ", so shop."))
    `
  report = `
    cart.py:10: show
      "Your cart is now full."  (5 words; line 10)

    cart.py:14: show
      "The cart is full, so pay."  (6 words; lines 13, 14)
      "The cart has room, so shop."  (6 words; lines 13, 14)

    Messages: 2 (0 incomplete)
    Variants: 3 different, of 3 listed
    Words to quote: 17

    `
  expect run_on(files, "-d show cart.py") == CommandResult { stdout: report }
}

test "a set's items may be equal, and a loop's item may be any of a list's" with scenarios {
  files = `
    # small.py
    def compare(old, new):
        if len({old, new}) == 1:
            show("Nothing has changed.")

    def settle(rows):
        if rows[0].late:
            for row in rows:
                row.late = False
            if not rows[0].late:
                show("The first row is settled.")
    `
  report = `
    small.py:3: show
      "Nothing has changed."  (3 words; line 3)

    small.py:10: show
      "The first row is settled."  (5 words; line 10)

    Messages: 2 (0 incomplete)
    Variants: 2 different, of 2 listed
    Words to quote: 8

    `
  expect run_on(files, "-d show small.py") == CommandResult { stdout: report }
}

test "a repeated pattern, or a repeated test that only reads, has one answer" with scenarios {
  files = `
    # events.py
    def tell(event):
        match event:
            case {"count": 1}: subject = "The file"
            case _: subject = "The files"
        match event:
            case {"count": 1}: verb = "is"
            case _: verb = "are"
        show(f"{subject} {verb} gone")

    def tags(names):
        subject = "This tag" if len(set(names)) == 1 else "These tags"
        verb = "is" if len(set(names)) == 1 else "are"
        show(f"{subject} {verb} new")
    `
  report = `
    events.py:8: show
      "The file is gone"  (4 words; lines 3, 6, 8)
      "The files are gone"  (4 words; lines 4, 7, 8)

    events.py:13: show
      "This tag is new"  (4 words; lines 11, 12, 13)
      "These tags are new"  (4 words; lines 11, 12, 13)

    Messages: 2 (0 incomplete)
    Variants: 4 different, of 4 listed
    Words to quote: 16

    `
  expect run_on(files, "-d show events.py") == CommandResult { stdout: report }
}

test "a value isn't both less and greater than another" with scenarios {
  files = `
    # score.py
    def score(new, old):
        show("Your score" + (" went up" if new > old else "") + (" went down" if new < old else ""))
    `
  report = `
    score.py:2: show
      "Your score went up"  (4 words; line 2)
      "Your score went down"  (4 words; line 2)
      "Your score"  (2 words; line 2)

    Messages: 1 (0 incomplete)
    Variants: 3 different, of 3 listed
    Words to quote: 10

    `
  expect run_on(files, "-d show score.py") == CommandResult { stdout: report }
}
