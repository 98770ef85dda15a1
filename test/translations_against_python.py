#!/usr/bin/env python3
"""Compares the built program with Python itself, on the client's own translation helpers, and on other people's.

Whatever is shown has to be listed or marked. support/families.py says how the sources are written.
"""
import sys

from support.families import check_families
from support.templates import sources


def own_translation_helpers():
    function = """
TEXTS = {"saved": "Your file was saved", "done": "Finished"}
def look_up(key): return TEXTS[key]
$helper
---
def f(): show(~$name("saved") + ".")
"""
    method = """
class Translator:
    TEXTS = {"saved": "Your file was saved"}
    $helper
translator = Translator()
---
class Screen(~Translator):
    def tell(self): show($owner.$name("saved") + ".")
def f(): Screen().tell()
"""
    functions = [
        "def $name(key): return TEXTS.get(key, key)", "$name = lambda key: TEXTS[key]", "$name = look_up",
        "@same\ndef $name(key): return look_up(key)", "$name = same(look_up)", "def $name(key): return TEXTS['done']",
        "def ugettext(key): return TEXTS[key]\ndef $name(key): return ugettext(key)",
        "if same(1):\n    def $name(key): return TEXTS[key]\nelse:\n    def $name(key): return key",
        "class A:\n    def find(self, key): return TEXTS[key]\n$name = A().find",
        "def make(): return lambda key: TEXTS[key]\n$name = make()",
        "def start():\n    global $name\n    $name = look_up\nstart()",
    ]
    methods = [
        "def $name(self, key): return self.TEXTS[key]", "@classmethod\ndef $name(cls, key): return cls.TEXTS[key]",
        "def __init__(self): self.texts = {'saved': 'It was saved'}\ndef $name(self, key): return self.texts[key]",
        "def __init__(self): self.$name = lambda key: self.TEXTS[key]",
    ]
    return [], [
        *sources(function, helper=functions, name=["tr", "_", "gettext"]),
        *sources(method, helper=methods, owner=["self", "~translator"], name=["tr", "_"]),
    ]


def other_translation_helpers():
    template = """
import gettext
class Unrelated:
    def tr(self, key): return "Other words"
$helper
---
class Screen(Widget):
    def tell(self): show(self.tr("Open a file") + ".")  # exact
def f():
    Screen().tell()
    show(~_("Come back soon") + "!")  # exact
"""
    helpers = [
        "def _(text): return text", "def _(text): return same(text)", "_ = gettext.gettext", "_ = same",
        "from gettext import gettext as _", "@same\ndef _(text): return gettext.gettext(text)",
        "_ = gettext.translation('my app', languages=['de'], fallback=True).gettext",
    ]
    return [], sources(template, helper=helpers)


if __name__ == "__main__":
    sys.exit(not check_families([own_translation_helpers, other_translation_helpers]))
