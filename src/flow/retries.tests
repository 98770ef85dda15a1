import ../helpers { sentences }

// Whether the second of two answers may differ from the first, when each is kept in that way.
fn may_differ(get: Str, first: Str, second: Str, between: Str = "pass") -> Bool {
  source = """
    def fetch(s, k):
      reply = GET
      return reply
    async def f(s, k):
      {first.replace("$", "a")}
      {between}
      {second.replace("$", "b")}
      if a and not b: show('a')
    """
  sentences(source.replace("GET", get)) == ["a"]
}

const gets: List<Text> = ["s.get()", "s.get('k')", "s.pool.get(k, timeout=5)", "get(k)"]

const assignments: List<Text> = [
  "$ = GET",
  "$: Reply = await GET",
  "n, $ = 1, GET",
  "if $ := GET: pass",
  "o.last = GET; $ = o.last",
  "$ = GET if True else None",
]

const other_uses: List<Text> = [
  "$ = bool(GET)",
  "$ = True if GET else False",
  "$ = fetch(s, k)",
  "match GET:\n    case $: pass",
]

test "a get has a new answer exactly when one run of a function assigns it again" {
  (first, second) = (each(assignments + other_uses), each(assignments + other_uses))
  expect may_differ(each(gets), first, second)
    == (assignments.has(first) and assignments.has(second))
}

test "later tests go by the new answer" {
  expect sentences(`
    before = "a" if s.get(k) else "b"
    first = s.get(k)
    second = s.get(k)
    show(before + ("a" if first else "b") + ("c" if second else "d") + ("c" if s.get(k) else "d"))
    `)
    == ["aacc", "aadd", "bbcc", "bbdd"]
}

test "only the assignments on one path count, and only those of the same get" {
  start = "was = bool(s.get(k))\nif c: a = s.get(k)\n"
  end = "\nif was and not b: show('Again' if c else 'Once')"
  expect sentences("{start}b = s.get(k){end}") == ["Again"]
  expect sentences("{start}else: a = s.get(j)\nb = s.get(k){end}") == ["Again"]
  expect sentences("{start}else: b = s.get(k){end.replace("not b", "not s.get(k)")}") == []
}

test "it's the same get on the branches where its object and its arguments are the same" {
  change = each("k = mirror", "s = other", "s.log_in()")
  expect sentences(
    "a = s.get(k)\nif c: {change}\nb = s.get(k)\nif b and not a: show('Moved' if c else 'Again')"
  ) == ["Again", "Moved"]
}

test "each round of a loop assigns it again" {
  head = each("while more():", "for n in (1, 2):", "for row in rows:")
  expect sentences("if not s.get(k):\n  {head}\n    a = s.get(k)\n    if a: show('a')") == ["a"]
  expect sentences("{head}\n  a = s.get(k)\n  if a and not s.get(k): show('a')") == []
}

test "the file's own get is tried again too, but a table that's written out is still read" {
  expect sentences(`
    class Client:
        def get(self, url): return self.session.get(url)
        def fetch(self, url):
            first = self.get(url)
            second = self.get(url)
            if second and not first: show("a")
    `)
    == ["a"]
  expect sentences("d = \{1: 'a'}\nx = d.get(k, 'b')\ny = d.get(k, 'b')\nshow(x + y)")
    == ["aa", "bb"]
}
