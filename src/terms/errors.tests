import ../helpers { gaps, listed }

// Whether the one message in a handler for `e` is marked.
fn is_marked(handler: Str) -> Bool {
  found = gaps("try: work()\nexcept Fault as e:\n  {handler.replace("\n", "\n  ")}")
  expect found == [] or found == [:hidden_text]
  not found.is_empty()
}

test "an error's wording is marked however it's got at" {
  part = each(
    "e",
    "repr(e)",
    "e.args",
    "e.args[0]",
    "e.args[0].message",
    "e.message.strip()",
    "e.message.decode()",
    "e.__str__()",
    "str(e).split(':')[0]",
    "wrap(e)",
    "unwrap(e).message",
  )
  expect is_marked("show('Failed: %s' % {part})")
}

test "an error's other attributes are ordinary blanks" {
  part = each("e.errno", "e.items", "e.reply.message", "e.describe()", "e.__class__.__name__")
  expect not is_marked("show('Failed: %s' % {part})")
}

test "an error keeps its wording when other code may change it" {
  expect is_marked("record(e.message, e)\ne.add_note(x)\nshow('Failed: ' + e.message)")
  expect not is_marked("record(e.errno, e)\ne.add_note(x)\nshow('Code %d' % e.errno)")
}

test "only an error has wording in its message" {
  expect not is_marked("record(e)\nshow('It says ' + send('some words').message)")
}

// Each way for `keep` to leave an error for `tell`, and how that reads it.
const keepers: List<(Text, Text)> = [
  ("job.failure = e", "job.failure"),
  ("job.failure = e", "getattr(job, 'failure', None)"),
  ("global last; last = e", "last"),
  ("job['failure'] = e", "job['failure']"),
  ("job.failures.append(e)", "job.failures[0]"),
  ("failures.append(e)", "failures.pop()"),
  ("return e", "job.keep()"),
]

test "an error that one function keeps is an error in another" {
  (keeping, reading) = keepers[each(0..keepers.size)]
  (part, is_wording) = each(("", true), (".message", true), (".args[0]", true), (".errno", false))
  source = """
    failures = []
    def tell(job): show('Failed: %s' % {reading}{part})
    class Job:
      def keep(job):
        try: work()
        except Fault as e: {keeping}
    """
  expect (gaps(source) == [:hidden_text]) == is_wording
}

test "a kept error doesn't make another attribute an error" {
  expect gaps(`
    def keep(job):
        job.dialog = Dialog("some words")
        try: work()
        except Fault as e: job.failure = e
    def tell(job): show("It says " + job.dialog.message)
    `)
    == []
}

test "an error that another function may add to a list adds no sentence" {
  source = `
    failures = [str(first)]
    @logged
    def load():
        try: work()
        except Fault as e: failures.append(str(e))
    load()
    show("Failed: " + ", ".join(failures))
    `
  expect listed(source) == [`Failed: {first}`] and gaps(source) == [:hidden_text]
}

test "an error is marked in a loop's later rounds" {
  expect gaps(`
    last = before = None
    for job in jobs:
        show(f"Earlier: {before}")
        before = last
        try: work(job)
        except Fault as e: last = e
    `)
    == [:hidden_text]
}

test "an error may be a table's key" {
  expect is_marked("counts = dict()\ncounts[e.message] = n\nshow('Failed: %r' % (counts,))")
}

test "a helper may show any part of an error's wording" {
  expect gaps(`
    class Dialogs:
        def oops(self, why): show("Oops, " + why.message.encode().decode())
    try: work()
    except Fault as e: dialogs.oops(e)
    `)
    == [:hidden_text]
}

test "asking about an error doesn't show its wording" {
  part =
    each("type(e)", "isinstance(e, OSError)", "hasattr(e, 'message')", "getattr(e, 'errno', 0)")
  expect not is_marked("show('Failed: %s' % {part})")
  shown = each("getattr(e, 'message', 0)", "getattr(e, 'reason', e)", "getattr(e, name)")
  expect is_marked("show('Failed: %s' % {shown})")
}

test "an object only takes in an error if it's used like a container" {
  expect not is_marked("{each("job.fail(e)", "job.log(str(e))")}\nshow('Not saved: %s' % job)")
  expect not is_marked("job.fail('it said %s' % e)\nshow('Not saved: %s' % job.message)")
  expect is_marked("{each("job.add_problem(e)", "job.put(e)")}\nshow('Not saved: %s' % job)")
  expect is_marked("out.write(str(e))\nshow('Not saved: ' + out.getvalue())")
}

test "an error's name is forgotten after its handler, unless an inner function may read it" {
  start = "def f(e):\n  try: work()\n  except Fault as e:"
  expect gaps("{start} record(e)\n  show('Last code: %s' % e)") == []
  expect gaps("{start} run(lambda: show('Failed: %s' % e))") == [:hidden_text]
}

test "a template's field only shows an error's wording if it leads there" {
  expect is_marked("show('Failed: \{0{each("", ".message", ".args[0]")}\}'.format(e))")
  expect not is_marked("show('Failed: \{0{each(".errno", ".reply.message")}\}'.format(e))")
  expect is_marked("row['why'] = e\nshow('Failed: %(why)s' % row)")
  expect not is_marked("row['why'] = e\nshow('See %(name)s' % row)")
}

test "a value is only marked on the branches where it's an error" {
  start = `
    def attempt():
        try: return True, work()
        except Fault as e: return False, e
    ok, result = attempt()
    `
  expect gaps("{start}\nif ok: show('Saved %s' % result{each("", ".message")})") == []
  expect gaps("{start}\nif ok: show(result)") == [:no_text]
  expect gaps("{start}\nif not ok: show(result)") == [:hidden_text]
}

test "a helper that only shows another attribute doesn't mark its call" {
  expect gaps(`
    class Dialogs:
        def oops(self, why): show("Can't open {0.filename}".format(why))
    try: work()
    except Fault as e: dialogs.oops(e)
    `)
    == []
}

// Each way to collect errors in a loop, and to go through them as `name` and `error`.
const collectors: List<(Text, Text, Text)> = [
  ("[]", "failed.append((job, e))", "name, error in failed"),
  ("[]", "failed.append((job, e))", "name, error in sorted(failed)"),
  ("[]", "failed.append(e.args[0])", "name, error in enumerate(failed, 1)"),
  ("\{\}", "failed[job] = e", "name, error in sorted(failed.items())"),
  ("\{\}", "failed[e] = job", "error, name in failed.items()"),
]

test "what's collected beside an error isn't marked" {
  (start, adding, reading) = collectors[each(0..collectors.size)]
  source = """
    failed = {start}
    for job in jobs:
      try: work(job)
      except Fault as e: {adding}
    for {reading}:
    """
  expect gaps("{source} show('See %s' % name)") == []
  expect gaps("{source} show('See %s' % error)") == [:hidden_text]
}

test "going through a dict doesn't give its errors, but going through a list does" {
  reading =
    each("', '.join(failed)", "', '.join(sorted(failed))", "', '.join(f'\{x\}' for x in failed)")
  expect not is_marked("failed = \{\}\nfailed[job] = e\nshow('See ' + {reading})")
  expect is_marked("failed = [None] * n\nfailed[job] = e\nshow('See ' + {reading})")
}

test "handing an error to one helper doesn't make errors of another's arguments" {
  expect gaps(`
    class Pipe:
        def oops(self, why): show("Oops")
        def open(self, name): self.name = name
        def send(self, line): show("Sent %s" % (line and self.name.encode()))
        def fill(self, name):
            self.name = name
            show("Filled")
    try: work()
    except Fault as e: pipe.oops(e)
    pipe.fill("a b")
    def send(pipe): pipe.send(pipe.name.encode() if pipe.is_open else "a b")
    `)
    == []
}

test "an error in a loop doesn't keep a later call from being followed" {
  // Each walk of the loop counts against `max_statements_per_call`, which is 500. With these sizes,
  // a few more walks would pass it.
  padding = "    n = 0\n".repeat(each(100, 150, 200))
  source = "def word(): return 'done'\ndef f():\n  for job in jobs:\n{padding}    try: work()\n    except Fault CATCH\n  return word()\nshow('It is ' + f())"
  expect listed(source.replace("CATCH", "as e: last = e"))
    == listed(source.replace("CATCH", ": last = 0"))
}

test "an error that's put in an object is in it under every name" {
  expect is_marked("kept = first if a else second\nfirst.update(why=e)\nshow('Failed: %r' % kept)")
}
