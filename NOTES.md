# Notes

## Open questions
The spec is a short brief. These are the choices that most affect a quote.

- **How many variants are too many?** More than 100 for one message, unless `--max-variants` says otherwise.
- **Are two variants identical if only their blanks' names differ?** No. `Hello {name}` and `Hello {user}` are both counted, since a translator gets both. Identical variants are counted once across all messages and files.
- **Is a condition that calls a function unchanged when it's tested again?** Only if the function plainly just asks, as `len`, `startswith` and `is_admin` do. Any other call, such as `confirm()`, may answer differently each time, so both answers are listed.
- **Is a flag such as `DEBUG = False` a setting that might change?** No. It's taken at its word unless a function in the same file assigns it, so text that needs another value isn't counted. A whole call that's ruled out is listed as "never shown".

## Rules that must always hold
1. No variant needs one unchanged condition to be both true and false.
2. No sentence is left out because two conditions were wrongly thought to exclude each other.
3. Literal text keeps its exact order and spacing.
4. The client pays for identical variants once, and for every different one.
5. A message that has more variants than are listed is marked as incomplete, and a file that was skipped is named.
6. The client's code is only read, and never run or changed.

## Other rules
**Counting**
- A word is a run without spaces that has a letter or a digit. A blank by itself isn't one. Languages that are written without spaces get no special count.
- An incomplete message's listed variants are counted, and it doesn't change the exit code.

**Blanks and text**
- A blank is named after its code: `user.name` is `{user_name}`, and `len(files)` is `{files_count}`. A template's named field keeps its name. Different values with one name get `_2`, `_3` and so on.
- A number is always a blank, even if it's a constant. So is a joined list of plain values, unless the list is written out or there are words between its items.
- Literal braces are doubled. The text report writes quotes, backslashes and control characters as escapes. The spreadsheet puts a `'` before text that could run as a formula.
- Widths, alignments and precisions are dropped. `!r` and `%r` put single quotes around known text. String methods leave blanks alone.
- A parameter's default is a variant if it has words in it.
- Each display call is a message of its own, even after `print(..., end="")`. A display function is recognized by its own or imported name, and not through a variable that holds it.

**Conditions**
- A condition changes when something in it is assigned, or when an object in it has a method called just for its effect, as in `user.reload()`, or by `pop` or `setdefault`.
- Code in other files is taken to change nothing else, except that it may fill a list that has no text in it, or replace a number, a truth value or None in an attribute or in a global that a function assigns.
- Tests of one value against constants are linked two at a time, so `n == 1` excludes `n > 1`. A value may be a fraction or None. `a >= b` is taken as the opposite of `a < b`, which isn't so for NaN or sets.
- Any call, lookup or operation in a `try` may raise, and any of its handlers may catch that.
- A path on which Python would raise, for a missing key or a variable that was never set, makes no variant.

**Loops and functions**
- A loop over a known list is followed item by item, up to 64 items across nested loops. Any other is followed for up to two rounds.
- Every function is listed as if it could be called with any arguments, so `def warn(text): show("Warning: " + text)` gives `Warning: {text}`. A call in the same file adds the sentences that it completes, at its own line.
- Recursive, decorated and generator functions aren't followed, and nor are calls with `*args` or `**options`, more than 8 deep, or after 500 statements of one call. A method or a class's constant isn't followed if the file overrides or assigns it.
- A nested function or a lambda sees its outer variables as they are when the outer function ends.

**Files**
- A folder is searched for .py and .pyw files, apart from hidden folders, site-packages, node_modules and links to folders. A link to a file outside the folder is skipped and named.
- The syntax that's accepted is that of the Python that the program was built with.
