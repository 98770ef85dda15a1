import ../helpers { across, gaps, listed, sentences }

const texts = `TEXTS = {"saved": "It was saved"}` + "\n"

test "a helper with its own wording is followed, wherever it's called from" {
  helper = texts + "def tr(key): return TEXTS[key]\n"
  caller = each("show(tr('saved'))", "DONE = tr('saved')\ndef f(): show(DONE)")
  expect sentences(helper + caller) == ["It was saved"]
  expect across("# a.py\nfrom b import tr as _\nshow(_('saved'))\n# b.py\n" + helper)
    == ["It was saved"]
}

test "so is one for plurals" {
  expect sentences(`
    def ngettext(one, many, n): return "a single " + one if n == 1 else "several " + many
    show(ngettext("file", "files", n))
    `)
    == ["a single file", "several files"]
}

test "a helper that only reads a catalog stands for its argument" {
  helper = each(
    "def tr(key): return load()[key]",
    "def tr(key): return CATALOG.get(key, key)",
    "def tr(key):\n  log('looking it up')\n  return key",
    "tr = make_translator('my app')",
  )
  expect sentences(helper + "\nshow(tr('Good bye') + '!')") == ["Good bye!"]
}

test "a parameter isn't the file's helper of that name" {
  expect sentences(texts + "def tr(key): return TEXTS[key]\ndef f(tr): show(tr('Good bye'))")
    == ["Good bye"]
}

test "a method may give the wording that its object was made from" {
  source = texts + `
    class Translator:
        def __init__(self, table): self.table = table
        def tr(self, key): return self.table[key]
    english = Translator(TEXTS)
    show(english.tr("saved") + ".")
    `
  expect listed(source) == [`{english_tr}.`] and gaps(source) == [:hidden_text]
}
