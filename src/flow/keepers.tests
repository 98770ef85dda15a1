import ../helpers { across, gaps }

test "a method gives back a phrase that its object was made from, or keeps" {
  start =
    each("box = Box('a b')", "box.add('a b')", "box.setTitle(title='a b')", "n = box.write('a b')")
  expect gaps(start + "\nshow('Got ' + box.text())") == [:hidden_text]
  expect gaps(start + "\nshow('Got ' + box.size + other.text())") == []
}

test "a lone word, or a phrase that's only passed to a method, marks no other" {
  start =
    each("box = Box('a')", "box.add('a')", "box.fail('a b')", "box.fail('a b'); box = wrap(box)")
  expect gaps(start + "\nshow('Got ' + box.text())") == []
  expect gaps(start + "\napp.box = box\ndef f(app): show('Got ' + app.box.text())") == []
}

test "a method that's called before its object gets the phrase isn't marked" {
  expect gaps("def f(out):\n  show('Got ' + out.text())\n  out.write('a b')") == []
}

test "an object in an attribute keeps a phrase for the file's other functions, and its heirs" {
  reader = "\ndef g(job): show('Got ' + job.stderr.read())"
  expect gaps("def f(job): job.stderr.write('a b')" + reader) == [:hidden_text]
  expect gaps("def f(): sys.stderr.write('a b')" + reader) == []
  expect across(`
    # a.py
    from b import Base
    class Heir(Base):
        def tell(self): show("Got " + self.out.getvalue())
    # b.py
    class Base:
        out = None
        def fill(self): self.out.write("a b")
    `)
    == [`Got {out_getvalue}`, "INCOMPLETE"]
}

test "an object from a function that isn't followed only has that function's phrases" {
  caller = "\nshow('Got ' + load(*paths).text())"
  expect gaps("def load(path): return Box('a b')" + caller) == [:hidden_text]
  expect gaps("def load(path): return Box(path)" + caller) == []
}
