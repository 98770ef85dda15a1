import ../helpers { gaps, sentences }

test "case changes the literal text and not the blanks" {
  expect sentences(`show(f"große {name}".upper())`) == [`GROSSE {name}`]
  expect sentences(`show(("ONE file" if c else f"{n} Files").capitalize())`)
    == ["One file", `{n} files`]
  expect sentences(`show("it's a-b".title() + "Ab".lower())`) == ["It'S A-Bab"]
}

test "ends are trimmed as Python trims them" {
  expect sentences(`show(f"  a {x} ".strip() + "|" + " b, ".rstrip(", ") + " c ".lstrip())`)
    == [`a {x}| bc `]
  expect sentences(`show("a, b, ".removesuffix(", ").removeprefix("b"))`) == ["a, b"]
  expect sentences(`t = f"a {x}, "; show(t[0].upper() + t[1:-2] + t[-1])`) == [`A {x} `]
}

test "replace can put in a blank" {
  expect sentences(`show("Hi NAME, NAME".replace("NAME", user))`) == [`Hi {user}, {user}`]
}

test "the short ways of writing a plural are linked" {
  expect sentences(`show("cat" + "s" * (n != 1) + " sit" + "s"[:n == 1] + "!" * 2)`)
    == ["cat sits!!", "cats sit!!"]
}

test "a list can be sliced" {
  expect sentences(`p = ["a", "b", "c"]; show(", ".join(p[:-1]) + " and " + p[-1])`)
    == ["a, b and c"]
}

test "an edit whose outcome isn't known is marked" {
  expect gaps(
    each(`show(f"{x} left"[:3])`, `show("a b".replace(x, "c"))`, `show("very " * n + "good")`)
  ) == [:hidden_text]
  expect gaps(`show("a" * 9223372036854775807)`) == [:too_complex]
}

test "a name that's put together and trimmed may be empty" {
  expect sentences(`show("Hello " + (f"{first} {last}".strip() or "stranger"))`)
    == ["Hello stranger", `Hello {first} {last}`]
}

test "a Greek word that's put in small letters ends in a final sigma" {
  expect sentences(`show("ΝΕΟΣ ΧΡΗΣΤΗΣ".capitalize())`) == ["Νεος χρηστης"]
}
