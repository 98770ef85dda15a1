import ../helpers { gaps, listed, messages_in, sentences }

test "a helper's choices are linked to its caller's" {
  expect sentences(`
    def report(n):
        show(plural(n, "file") + (" was" if n == 1 else " were") + " " + done())
    def plural(count, noun, ending="s"):
        if count == 1:
            return "One " + noun
        return f"{count} {noun}{ending}"
    done = lambda: "saved"
    `)
    == ["One file was saved", `{count} files were saved`]
}

test "a helper can change what it's given" {
  expect sentences(`
    def add(parts, *words, **options):
        parts += [*words, options["end"]]
    parts = ["a"]
    add(parts, "b", "c", end="d")
    show("-".join(parts))
    `)
    == ["a-b-c-d"]
}

test "a wrapper's sentence is listed where it's called, once" {
  messages = messages_in(`
    def warn(text):
        show("Warning: " + text)
    def check():
        warn("disk is full")
        warn(reason)
    def main():
        check()
    `)
  expect messages.map(
    message => (message.line.number, message.variants.map(variant => variant.text))
  ) == [(2, [`Warning: {text}`]), (4, ["Warning: disk is full"])]
  expect messages[1].variants[0].lines.map(line => line.number) == [2, 4]
}

test "a default with words is a variant" {
  expect sentences(`def f(who="friend", end=""): show("Hi " + who + end)`)
    == ["Hi friend\{end}", `Hi {who}{end}`]
}

test "methods and class constants are followed, unless they may be replaced" {
  expect sentences(`
    class Base:
        TITLE = "Cart"
        KIND = "base"
        OWNER = "nobody"
        def noun(self): return "item" if self.n == 1 else "items"
        @staticmethod
        def end(mark): return mark
        def extra(self): raise NotImplementedError
        def log(self): self.logged = True
    class Cart(Base):
        def describe(self):
            verb = "is" if self.n == 1 else "are"
            self.log()
            show(f"{self.TITLE} {self.noun()} {verb} {self.KIND} {self.OWNER}" + Base.end("."))
            self.extra()
            show("Then")
    class Gift(Cart):
        KIND = "gift"
        def give(self, to): self.OWNER = to
    `)
    == [`Cart item is {KIND} {OWNER}.`, `Cart items are {KIND} {OWNER}.`, "Then"]
}

test "a helper that changes a condition unlinks it" {
  expect sentences(`
    def bump():
        global n
        n += 1
    def f():
        a = "a" if n == 1 else "b"
        bump()
        show(a + ("c" if n == 1 else "d"))
    `).size
    == 4
}

test "a helper that only asks gives the same answer twice" {
  expect sentences(`
    def is_ready(job): return poll(job)
    show(("a" if is_ready(j) else "b") + ("c" if is_ready(j) else "d"))
    `)
    == ["ac", "bd"]
}

test "recursion is cut short and marked, and a decorated function isn't followed" {
  expect gaps("def f(n): return 'a' + f(n - 1) if n else ''\nshow('x' + f(n))") == [:hidden_text]
  expect listed("@shout\ndef f(): return 'a'\nshow('x' + f())") == [`x{f}`]
}

test "helpers that call each other many times don't take forever" {
  set_time_limit(120s)

  // This passes both `max_call_depth` and `max_statements_per_call`.
  levels = List.filled_by(10, i => "def f{i}(): return {"f{i + 1}() + ".repeat(20)}'a'\n").join("")
  expect gaps(levels + "show(f0())") == [:hidden_text]
}

test "a handler sees what a helper set before it raised" {
  expect sentences(`
    def save(job):
        job.step = "writing"
        write()
        job.step = "done"
    job.step = "starting"
    try: save(job)
    except OSError: show("Failed while " + job.step)
    `)
    == ["Failed while starting", "Failed while writing"]
}

test "a default is worked out where its function is defined" {
  expect listed("for word in ['a', 'b']: on_click(lambda w=word: show(w + '!'))")
    == ["a!", "b!", `{w}!`]
  expect sentences("def now(t=now()): return 'a'\ndef f(): show(now())") == ["a"]
}

test "a caller is marked if its text can't be followed, though it adds no variant" {
  messages = messages_in("def warn(text): show('Warning: ' + text)\nwarn(wrap('disk is full'))")
  expect messages.map(message => (message.line.number, message.variants.size, message.gaps))
    == [(1, 1, []), (2, 0, [:hidden_text])]
}

test "a helper that only asks is linked to the test that it makes" {
  expect sentences(`
    def is_plural(n): return n != 1
    show(("files" if is_plural(n) else "file") + (" is" if n == 1 else " are"))
    `)
    == ["file is", "files are"]
}

test "a helper that only asks answers anew when what it reads has changed" {
  expect sentences(`
    def is_open(): return door == "open"
    def enter():
        global door
        if not is_open():
            door = "open"
            if is_open(): show("Opened")
    `)
    == ["Opened"]
}

// What's listed when a helper's answer is tested, and then something else is.
fn listed_with_helper(name: Str, body: Str, between: Str, second: Str) -> List<Text> {
  sentences(
    """
      def NAME(o): {body}
      def f(o):
        global mode
        a = 'a' if NAME(o) else 'b'
        {between}
        show(a + ('c' if {second} else 'd'))
      """.replace("NAME", name)
  )
}

test "what's known of a helper's answer doesn't depend on its name" {
  body = each(
    "return o.n != 1",
    "return mode == 'x' and o.n > 1",
    "\n  if o.n == 1: return False\n  return mode",
  )
  between = each("pass", "mode = other", "o.n = m", "p.n = m", "o.reload()")
  second = each("NAME(o)", "o.n == 1", "mode == 'x'")
  expect listed_with_helper(each("is_so", "count"), body, between, second)
    == listed_with_helper("check", body, between, second)
}

test "an answer that isn't all followed is the same until what it reads has changed" {
  body = each("return mode and poll(o)", "\n  for x in o:\n    if x.late: return mode")
  expect listed_with_helper("is_so", body, "pass", "NAME(o)").size == 2
  expect listed_with_helper("is_so", body, each("mode = other", "o.n = m"), "NAME(o)").size == 4
}

test "a constant answer may be one that other files override" {
  expect sentences(`
    class User:
        def is_admin(self): return False
        def greet(self): show("Hello, boss" if self.is_admin() else "Hello")
    `)
    == ["Hello", "Hello, boss"]
}

test "words that come from a decorated function mark the message" {
  expect gaps(`
    @cache
    def amount(n): return "one file" if n == 1 else "many files"
    show("You have " + amount(n))
    `)
    == [:hidden_text]
}

test "however one of the file's functions is reached, its words are listed or marked" {
  source = each(
    "@cache\ndef g(): return $\nt = g()",
    "def g(): yield $\nt = ', '.join(g())",
    "def g(): yield from [$]\nfor t in g(): pass",
    "def g(): return $\nt = (g if c else h)()",
    "def g(): return $\nt = \{1: g}[k]()",
    "def g(x): return $\nt = ' '.join(map(g, xs))",
    "class C:\n  def g(self): return $\nt = cart.g()",
    "class C:\n  @property\n  def g(self): return $\nt = cart.g",
    "class C:\n  def g(self): return $\n  def h(self): return self.item.g()\nt = cart.h().upper()",
    "class C:\n  def g(self): return n\nclass D(C):\n  def g(self): return $\nt = self.g()",
  ) + "\nshow('Got ' + t)"
  expect gaps("NOUN = 'files'\n" + source.replace("$", each("'files'", "f'\{n} ' + NOUN")))
    == [:hidden_text]

  // A function that gives no words fills a plain blank.
  expect gaps(source.replace("$", "row['size'] + 1")) == []
}

test "a helper that only asks answers anew after any change to what it's given" {
  body = each("return bool(o)", "return o.size > 5")
  between = each("drain(o)", "r = o.drain()", "o.other = m", "o.items.append(m)")
  expect listed_with_helper("is_so", body, between, "NAME(o)").size == 4
}
