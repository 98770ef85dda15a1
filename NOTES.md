# Notes

## Rules that must always hold
The only exceptions are the limits in README.md, and those that a rule gives itself.

1. No variant contradicts itself. It never needs one unchanged condition to be both true and false, one unchanged value to be two different named choices, or more than one of less, equal and greater to hold for the same two unchanged values.
2. No sentence that can really be shown is left out because two conditions, or two named choices, were wrongly thought to exclude each other. The exception is that a call that both changes its object and fills a blank can hide a combination of words.
3. A call that isn't followed changes nothing for a message in which its result is a blank, in any variant. But that never drops a piece of literal text from a message altogether, or makes it "never shown". Where it would, the message is listed with all its calls making their changes.
4. Literal text keeps its exact order and spacing.
5. The client pays for identical variants once, and for every different one.
6. A message that has more variants than are listed is marked as incomplete, and a file that was skipped is named.
7. The client's code is only read, and never run or changed, even when it's imported.
8. Wording that's shown is listed, or else it's marked so that the quote doesn't look exact. That goes for:
   - text that the followed code adds to a list, whichever name, table or list that's reached through
   - text that's handed to a helper which shows it, directly or through calls that are followed
   - a caught error's wording
   - wording from the client's own translation helper, an override, a list's item that's set from either end, a call inside an outer list or table, a loop's later round, an object's method or an enumeration
9. Catching an error marks no message that doesn't show it.
10. With `--root`, a message has the same sentences whether its text, tables, functions and named choices are in its own file or imported. The exceptions are the names of blanks, settings, and the rules that go by an attribute's name alone.
11. A file's sentences, and the marks on its calls, don't depend on which other files under the roots are quoted, or in what order.
12. With `--words-only`, every variant that has a word is still listed, with the same source lines, and is charged the same.

## Other rules
**Counting**
- Variants whose blanks have different names are different, so `Hello {name}` and `Hello {user}` are both counted. Identical ones are counted once even across files.
- Languages that are written without spaces get no special count.
- An incomplete message's listed variants are counted, and it doesn't change the exit code.
- `--words-only` judges each message by itself, so a helper's may go while its caller's stays. One with a word in any variant stays whole, even if that variant is counted elsewhere. Digits count, so "24/7" stays.
- With `--words-only`, the totals begin with a line such as `Left out: 2 with no words`. The other totals and "counted at" go by the messages that are still in the report. The words to quote, the warnings and the exit code don't change.
- `--words-only` judges a message by the variants that it lists without the option. So a caller that only adds variants with no words is left out, and a variant that goes with one message isn't moved to a later caller's.

**Blanks and text**
- A blank is named after its code: `user.name` is `{user_name}`, and `len(files)` is `{files_count}`. A template's named field keeps its name. Different values with one name get `_2`, `_3` and so on.
- A number is always a blank, even if it's a constant or a named choice. So is a joined list of plain values, unless the list is written out or there are words between its items.
- Literal braces are doubled. The text report writes quotes, backslashes and control characters as escapes. The spreadsheet puts a `'` before text that could run as a formula.
- Alignments and precisions are dropped, as widths are. `!r` and `%r` put single quotes around known text. String methods leave blanks alone.
- A list is one list however it's reached, even inside a table or another list, and a copy is another.
- Text in code that isn't followed is noticed if it's more than one word, or comes from one of the functions that were read. That goes for a call inside a list or a table at the top of the file, and for text that's only shown in a later round of a loop.
- A blank is marked if it's for a global that a function assigns text to, or for an attribute with a name that the file assigns text to. So is a list that text may have been added to, in another function or under a key that the file doesn't settle.
- A method or a property that isn't followed marks its blank if any of the file's classes has one of that name that may give words. A table or a list of text that a function changes is listed in the file's other functions both as it's written and as a marked blank.
- A global that a function assigns is marked by its first text too. Text that a function stores marks the blank of a `nonlocal` variable as it does a global's. A class's body and `setattr` assign attributes too. Text that's stored under a text key of a table from elsewhere marks that key's blanks in every table.
- Adding any word to a list in a global or an attribute marks its blanks, even in the function that adds it. `sys.path` is the exception.
- A call inside a list or a table that hides a phrase marks all that's read from it, unless it has literal text too.
- A parameter's default is a variant if it has words in it.
- Each display call is a message of its own, even after `print(..., end="")`. A display function is recognized by its own or imported name, and not through a variable that holds it.

**Conditions**
- A condition changes when something in it is assigned, or when an object in it has a method called just for its effect, as in `user.reload()`, or by a `pop` or a `setdefault` that doesn't fill one of the message's blanks.
- A call that isn't followed, and doesn't fill one of the message's blanks, may change the attributes and items of its object and its arguments, as in `receipt = order.send()` or `send(order)`, unless it plainly just asks, reads or logs. Each is still the same object, and an attribute in capitals that's only read is a constant. Text that was stored in one is then listed both as it was and as a blank. So is a list or a table of text, once an item has been assigned to it.
- A call may empty a list that it's given once the function has used that list's length or its items. Until then, it may as well be a flag.
- Whether a call only reads or logs goes by its name, as for `print`, `log`, `info`, `split` and `strftime`. A display function changes nothing.
- Any other such call may also assign a variable that a function of the file assigns through `global` or `nonlocal`, or add to a variable's list that one adds words to.
- Different parameters and attributes are taken to hold different objects, unless the function assigns one from another. Two items of one container may be the same object, unless their keys are different constants or they're from two rounds of one loop. Items more than four containers deep aren't compared.
- An item that may have come from more than 24 places is marked by any words that are added to an item. Another change through it may not be seen by the conditions on the others.
- A call that isn't followed may give back a list that it was given, or one that's inside that. Adding words to its result marks them.
- A value from elsewhere that's given a tuple by `+=` may be a tuple or a list. Any other operator in place, such as `*=` or a set's `|=`, leaves a list listed both as it was and as a marked blank.
- A set has each of its equal items once, in its length, a join and a loop.
- A `get` has a new answer when one run of a function assigns the result of the same `get` a second time, and later tests go by that. Every other `get` is linked.
- A `get` is assigned by `=` or `:=`, also after `await`, as one of several values, as a branch of a conditional expression, or as the last operand of `and` or `or`. Each round of a loop assigns it again. A table that the code builds or stores items in always gives the same answer.
- A property that one of the file's classes defines is asked anew wherever a method such as `cart.is_empty()` would be. A cached property is a plain attribute. Text that's assigned to a property is listed both as it was and as a blank.
- A call in a condition is unchanged only if it plainly just asks, as `len`, `startswith` and `is_admin` do. So is one of Python's own that only reads, as `set`, `list`, `split`, `isupper` and `re.match` do, unless the client has a function or a method of that name. Any other, such as `confirm()`, may answer differently each time.
- A pattern, or a test that only reads such as `len(set(names)) == 1`, has one answer until its value may have changed.
- A test that only reads is asked anew of an iterator. That's a value which is assigned from a generator, or from a call such as `iter`, `map` or `open`.
- A table pattern, or a sequence pattern with `*`, is linked with others of those kinds, but not with tests such as `len(x) == 1`. It gets both answers even for a list or a table that's written out.
- An answer such as `cart.is_empty()` also changes when a part of its object does, as by `cart.items.append(x)`. A part that's only passed to a call, as in `fill(cart.items)`, may as well be a number, until the function has used it as an object.
- A comprehension with one `for` is unchanged until any object is changed, or any call or wait may have changed one. Its variable has to have the same name.
- `x is True` and `x == True` are one test, unless the same value is also tested against 1. So it is for False and 0.
- A constant flag such as `DEBUG = False` is believed unless a function assigns it. With `--root`, it isn't if another file assigns it, or it's a setting. A whole call that it rules out is listed as "never shown".
- Even if it isn't given them, code that isn't followed may fill a list that has no text in it, or replace a number, a named choice, a truth value or None in an attribute or in a global that a function assigns.
- Tests of one value against constants are linked two at a time, so `n == 1` excludes `n > 1`. A value may be a fraction or None. `a >= b` is taken as the opposite of `a < b`, which isn't so for NaN or sets.
- Two values may be neither less, equal nor greater, as sets and NaN can be. So `a <= b` and `a >= b` may both be false, and that sentence is charged even for ordinary numbers.
- An unknown index only counts from the end of a list if it's tested for being that negative number. In a list of unknown size, two indexes from different ends are listed both as one item and as two. Two keys of a table that's written out are only one if the file settles that.
- Any call, lookup or operation in a `try` may raise, and any of its handlers may catch that.
- A path on which Python would raise, for a missing key or a variable that was never set, makes no variant.

**Calls that fill blanks**
- The call may be written inside the message, or its result may first be kept in a variable.
- Such a call doesn't assign a global, fill a list or replace a flag either. For another message in the same function, it's like any other call.
- A call's result isn't a blank if something else is made from it first, as in `money(cart.total())`.
- A call in a function that's followed is judged separately for each place that calls that function.
- A piece of literal text is one string in the source, and is dropped if none of its characters is left in any variant. The same string on another line is another piece, but not on the same line. An empty string isn't one.
- A caller's message is judged by the variants that it adds, and doesn't bring back one that was ruled out for the function that it calls.
- Blanks and pieces count even in variants that there's no room to list. If a message still has too many variants, those that are needed to keep its listed pieces come first. If they don't fit, or there are too many combinations to tell, the calls make their changes.

**Named choices**
- A named choice is an enumeration's member or a class's whole-number constant. Tests of one value against them are linked, by `==`, `is`, `in`, `match` or a table's keys.
- Equality and identity with a named choice are one test, even for an IntEnum. The sentence that a bare 3 would get from `size == Size.LARGE` and `size is Size.LARGE` is only listed if the same value is also tested against 3, or against another class's name for 3.
- Through `self` or `cls`, only a name in capitals is a constant, since the others are usually defaults that other files replace. Read by the class's name, `count = 0` is one too.
- Two names for one value are one choice, and a value may be none of the names. Variants come in the same order as for text constants.
- A class's whole number, or an IntEnum's member, is that number in any test. A plain enumeration's member is true, and equals nothing but itself. `Status.NEW.value` is its number.
- A class with a metaclass, or a base from an import that isn't followed, may be either kind. Its different numbers exclude each other, but they aren't linked with an equal number, with truth or with order. It's an ordinary class if its body has a table or a list.
- A class's number isn't linked if the file assigns an attribute of that name in any object, or may do so by `setattr`. Through `self`, nor is one that an heir overrides, or a dataclass's field.
- Python's versions differ on what `auto()` gives after numbers that are out of order. Such a member is only linked if that can't matter.
- `status in ACTIVE` is linked if the group is a tuple or a frozenset, or is a list or a set whose items the file only looks at. Without `--root`, other files are taken not to fill it.
- A choice that's looked up in a table by an unknown key, as in `NEXT[status]`, is an unknown value.
- Tests of a flag's bits, as in `Access.READ in mode`, aren't linked with `mode == Access.WRITE`.
- A named number isn't used to repeat or cut text, so `"-" * Box.WIDTH` is a blank.

**Loops and functions**
- A loop over a known list is followed item by item, up to 64 items across nested loops. Any other is followed for up to two rounds.
- Every function is listed as if it could be called with any arguments, so `def warn(text): show("Warning: " + text)` gives `Warning: {text}`. A call that's followed adds the sentences that it completes, at its own line.
- Recursive, decorated, replaced and generator functions aren't followed, and nor are calls that the code doesn't settle, or those with `*args` or `**options`, more than 8 deep, or after 500 statements of one call. A method or a class's text constant isn't followed if an heir overrides it, or the file assigns it. The heir may be defined anywhere, and may have it from another base.
- A plain override of a lone word isn't marked, as with any lone word in an attribute. An override from a mixin, a generic or conditional heir, or `setattr` is.
- Text that's read by a class's name comes from the first base that has it, in Python's order, whatever the heirs have.
- `setattr` overrides the name that it's given. If that isn't written out, it may be any but a method's, for `self`, a class or an instance made from its name. For another object, it may be any that the file has as a string or a keyword.
- A nested function or a lambda sees its outer variables as they are after any way in which the outer function ends, including an exit or a raise after the nested one is defined.

**Translation helpers, objects and enumerations**
- A translation helper that can give wording of its own is treated like any other function or method. If its call isn't followed, its blank is marked.
- A method that isn't followed keeps a phrase or an error in its object if that's a list or a table, or if the method's name begins with `add`, `append`, `extend`, `insert`, `push`, `put`, `set`, `update` or `write`.
- Importing the module that defines an enumeration with phrases counts as importing the enumeration. An attribute that its `__init__` fills with a phrase is marked as `value` is, and so are its methods that read one. Numbers and lone words mark nothing.
- After a loop over such an enumeration, or a lookup in it, those attributes are marked in any file. So is the member itself, if it's a `str` or its `__str__` reads its value.

**Text that's handed to a helper**
- A call that isn't followed, and passes text that may be shown, gets a marked message with no variant for each display function reached. If the text comes in through a call that's followed, the mark is at that call's line. A lone word, a blank or an argument that isn't shown doesn't count.
- It may be calling the function that it names, as that's written. A method call may be calling any method of that name in its file or, with `--root`, in any file under a root.
- A name may be any function that it's ever assigned, unless the code settles which it is at the call. Calling a class, or `cls`, may be calling its own `__init__`, or else any base's.
- `x.name(...)` is a method call unless `x` is a module under a root, or a text, a list or a table that the code made. So `subprocess.run(...)` is one. The methods of a named file outside the roots only count in that file.
- The arguments needn't fit the helper's parameters, since a decorator may change them. Text in `*args` or `**options` may be for any parameter that the code doesn't rule out.
- A call isn't marked if it can't be reached, or if its other arguments or a believed flag keep the text from being shown.
- A followed call that passes text on to a call that isn't followed gets no mark if that call is in the same file and has one of its own.
- A call's marks come in the order that the helpers reach the display functions, after any other messages of its line.

**Caught errors**
- An error is marked whatever its class and whoever raised it. So are the items of its `args`, even if the error is first kept somewhere or handed to a helper. One that's only tested, raised again, or passed to code that doesn't show it marks nothing.
- Naming an error's class as a display function, as in `-d ValueError`, lists the wording that's raised, though the mark stays.
- The `args` and `message` of anything that an error went into count as its wording, as in `wrap(error).message`.
- `type`, `isinstance`, `hasattr`, and `getattr` with another attribute's name, don't give its wording. Nor does a template's field such as `{0.errno}`.
- A value that's only an error on some branches is only marked on those. Within a function and those that it follows, an error doesn't mark the other fields of its tuple, or the keys of a dict that began as `{}`.
- An error's name means nothing after its handler runs to the end, unless the function has defined another by then.

**Files**
- A folder is searched for .py and .pyw files, apart from hidden folders, site-packages, node_modules and links to folders. A link to a file outside the folder is skipped and named.
- The syntax that's accepted is that of the Python that the program was built with.

**Imports, with `--root`**
- `shop.strings` is `shop/strings/__init__.py` or else `shop/strings.py`, in the first root that has it. Relative imports, `as`, `*`, imports inside functions and names that another file passes on are all followed, and so are an imported base's methods and constants.
- A variant gives its own file's source lines first, and then each other file's, as in `line 7; app/base.py:2, 6`.
- The sentences that another file makes by itself are only quoted if it's named. One under a root that can't be read or parsed is skipped, even if it isn't named.
- If any file assigns or changes another's name, that counts as if a function of that other file did.
- A setting is believed in no file, and is one condition under all of its names.
- A file that's named or found twice is reported once. A link to a file is that file. Skipped files that aren't named come after those that are.
- A named file that's outside the roots can't be imported, and its relative imports aren't followed. What it reads and changes counts as any other file's does.
- A relative import looks in its own root first. An import of a skipped file is a blank, and doesn't go on to the next root.
- Where a name may come from several imports, as in `try` and `except ImportError`, each is listed. If the name is a class, its text is marked and its choices aren't linked. A `*` from a file that no root has is taken to replace nothing.
- A name that's imported at the top of a file, and that a function assigns, may differ from its original, unless it's a setting.
- A module that's passed to a function, kept in a table or read by a name that isn't written out marks what comes from it, if it has any text.
- `setattr` on a module or a class assigns that name. If the name isn't written out, it may assign any but a function's or a class's.
- A rule that goes by an attribute's name looks at the message's file, and at the file whose code reads the attribute. Through `self` or a class's name, it also looks at the files of the bases and heirs that define it.
- Calls in different files each list the sentences that they complete, even if those are the same. A call is marked for a reason that the function's own message doesn't have, or for text that it passes and that isn't followed, even if it adds no sentence.
