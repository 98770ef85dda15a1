import ../helpers { across, listed, messages_in }
import ../messages { Message, find_messages }
import ../syntax { Syntax }

const dialogs = "class Dialogs:\n  def oops(self, why, note=None): show('Oops, ' + why)\n"

fn is_bare_mark(message: Message) -> Bool {
  message.variants.is_empty() and message.gaps == [:hidden_text]
}

// The lines of the messages that have nothing but the mark.
fn marked(source: Str) -> List<Int> {
  messages_in(source).filter(message => is_bare_mark(message)).map(message => message.line.number)
}

test "a call is marked once, however often it's reached, and its callers aren't" {
  expect marked(dialogs + "def f():\n  for t in 'a b', 'c d': d.oops(t)\ndef g(): f()\ng()") == [4]
  expect marked(dialogs + "d.oops('a b'); d.oops('c d')") == [3, 3]
}

test "a call is marked for each display function that its text reaches" {
  module = Syntax.parse(`
    class A:
        def oops(self, why, note):
            say("A " + why); show("B " + why); say("C " + why); log("D " + note)
    class B:
        def oops(self, why, note): show("E " + why); ask("F", why)
    d.oops("a b", x)
    `)
  displays = ["log", "show", "say", "ask:1,2"].filter_map(name => Display.parse(name))
  marks =
    find_messages(module, 0, displays, Known.new(module), 100).filter(one => is_bare_mark(one))
  expect marks.map(message => message.display) == ["say", "show", "ask"]
}

test "text that passes through a followed call is marked where it's handed over" {
  relay = "def fail(why, note): d.oops(why, note)\n"
  expect marked(dialogs + relay + "fail('a b', x)\nfail(x, 'a b')\ndef f(): fail('a b', x)\nf()")
    == [4, 6]
  expect marked(dialogs + "def fail(*all): d.oops(*all)\nfail('a b')\nfail('a b')") == [4, 5]
}

test "an inner call's mark stands for its callers', but not for those in another file" {
  relay = "def fail(why, note): d.oops('Bad luck, ' + why, note)\n"
  expect marked(dialogs + relay + "fail('a b', x)") == [3]
  expect across("# a.py\nimport b\nb.fail('a b', x)\n# b.py\n{dialogs}{relay}") == ["INCOMPLETE"]
  expect across("# a.py\nimport b\nb.fail(x, 'a b')\n# b.py\n{dialogs}{relay}") == []
}

test "only the arguments that are shown count in *args and **options" {
  call = each(
    "d.oops(*[$, %])",
    "d.oops(**\{'why': $, 'note': %})",
    "o = \{'why': $}\nif c: o['note'] = %\nd.oops(**o)",
    "d.oops($, *rest, %)",
  )
  expect marked(dialogs + call.replace("$", "'a b'").replace("%", "x")).size == 1
  expect marked(dialogs + call.replace("$", each("x", "'E42'")).replace("%", "'a b'")) == []
}

test "text may be for any parameter that the code doesn't rule out" {
  call = each(
    "d.oops(*rest, 'a b')",
    "d.oops(**dict(why='a b'))",
    "d.oops(*wrap('a b'))",
    "d.oops(**\{**o, 'why': 'a b'})",
  )
  expect marked(dialogs + call) == [3]
}

test "a helper may take its text in *args, **options, a list or a table" {
  (helper, arguments) = each(
    ("f(*all): show(' '.join(all))", "x, 'a b'"),
    ("f(*all): show(all[1])", "x, 'a b'"),
    ("f(*all): show(*all)", "*rest, 'a b'"),
    ("f(**all): show(all.get('why'))", "why='a b'"),
    ("f(t, **all): show(t.format(**all))", "x, why='a b'"),
    ("f(all): [show(one) for one in all]", "['a b']"),
    ("f(all): show(all['why'][0])", "\{'why': lines}"),
    ("f(t): d = \{}; d[t] = 1; [show(k) for k in d]", "'a b'"),
    ("f(all): [show(v) for k, v in all.items()]", "\{'why': 'a b'}"),
  )
  expect marked("@logged\ndef {helper}\ndef g(): lines = ['a b']; f({arguments})") == [3]
}

test "a part of an argument that isn't shown doesn't count" {
  (helper, arguments) = each(
    ("f(*all): show('A' + all[0])", "x, 'a b'"),
    ("f(**all): show('A' + all['why'])", "why=x, note='a b'"),
    ("f(all): show('A %(why)s' % all)", "\{'why': x, 'note': 'a b'}"),
    ("f(order): show('A' + order.id)", "Order('a b')"),
  )
  expect marked("@logged\ndef {helper}\nf({arguments})") == []
}

test "text is noticed as it is for a blank" {
  (store, text) =
    each(("o.why = $", "p.why"), ("o['why'] = $", "p['why']"), ("global w; w = $", "w"))
  source = dialogs + "def f(p): d.oops({text})\ndef g(o): {store}"
  expect marked(source.replace("$", "'a b'")) == [3]
  expect marked(source.replace("$", "'word'")) == []
}

test "a helper may show its text by way of a list that it can't be sure of" {
  expect marked(
    "@logged\ndef f(t, k, why):\n  t[k].append(why)\n  show('A' + ''.join(t['a']))\nf(t, k, 'a b')"
  ) == [5]
}

test "a method may have the name of a list's, but a list doesn't have the client's methods" {
  name = each("append", "extend", "get", "join", "format", "is_sure", "index")
  helper = dialogs.replace("oops", name)
  expect marked(helper + "d.{name}('a b')\nd.{name}('c d')") == [3, 4]
  expect marked(helper + "d = {each("['e']", "'e'")}\nd.{name}('a b')") == []
}

test "a call that's too deep, recursive or of a generator is marked" {
  // This is longer than `max_call_depth`.
  chain = List.filled_by(10, at => "def f{at}(t): f{at + 1}(t)\n").join("")
  expect marked(chain + "def f10(t): show('A' + t)\nf0('a b')") == [12]
  expect marked("def f(t):\n  show('A' + t)\n  if c: f('a b')") == [3]
  expect marked("def f(t): yield show('A' + t)\nlist(f('a b'))") == [2]
}

test "a base's method gets its text, whether it's named or found by super" {
  call = each("Dialogs.oops(self, $)", "super().oops($)")
  source = dialogs + "class B(Dialogs):\n  def oops(self): {call}"
  expect marked(source.replace("$", "'a b'")) == [4]
  expect marked(source.replace("$", "x, 'a b'")) == []
}

test "a call whose text is listed, or that can't show it, isn't marked" {
  expect marked(
    dialogs + each(
      "if False: d.oops('a b')",
      "class B:\n  def show(self, t): show('B' + t)\nd.show('a b')",
      "class B:\n  def oops(self, t): show('B' + t); raise Stop\n  def f(self): self.oops('a b')",
      "def f(t): show('B' + t)\ndef f(t): pass\nf('a b', **o)",
    )
  ) == []
  expect across(`
    # a.py
    try: from b import warn
    except ImportError: from vendor import warn
    warn("a b")
    # b.py
    def warn(text): show("Oops, " + text)
    `)
    == ["Oops, a b"]
}

test "a method that only raises may be any other of its name" {
  expect marked(
    dialogs + "class B:\n  def oops(self, t): raise Todo\n  def f(self): self.oops('a b')"
  ) == [5]
}

test "a helper sees the changes that were made before the call" {
  expect marked(`
    @logged
    def warn(job, why):
        if job.failed: show("Oops, " + why)
    def f(job):
        if not job.failed:
            job.failed = True
            warn(job, "a b")
    `)
    == [7]
}

test "trying a helper changes no sentence" {
  expect listed(
    "@logged\ndef f(t, l): l.append(t); show('A' + t)\nl = ['c']\nf('a b', l)\nshow(''.join(l))"
  ) == [`A{t}`, "c"]
}

test "a helper doesn't show what it hands to a second call that isn't followed" {
  expect marked(dialogs + "@logged\ndef f(t): show('A'); d.oops(t)\nf('a b')") == []
}

test "an object that's kept beside some text isn't taken for text" {
  expect marked(dialogs + "t = \{'title': 'c d', 'ui': d}\nt[k].oops('a b')") == [4]
  expect marked(dialogs + "l = [(d, 'a b') for d in all]\nfor d, why in l: d.oops(why)") == [4]
}
