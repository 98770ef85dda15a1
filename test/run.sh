#!/bin/sh
# Runs the built program, $PROGRAM, with its real Python. It starts in an empty folder.
set -eu

mkdir app
cat > app/shop.py <<'END'
open("was-run", "w")
show("Your cart is " + ("empty" if not items else "full"))
END
cat > expected <<'END'
app/shop.py:2: show
  "Your cart is empty"  (4 words; line 2)
  "Your cart is full"  (4 words; line 2)

Messages: 1 (0 incomplete)
Variants: 2 different, of 2 listed
Words to quote: 8
END
"$PROGRAM" --display show app > out
diff expected out
test ! -e was-run

# Nor is a file that's imported run.
cat > app/main.py <<'END'
import words
show(words.HELLO + "!")
END
cat > app/words.py <<'END'
open("was-run", "w")
HELLO = "Good day"
END
"$PROGRAM" --display show --root app app/main.py > out
grep -qxF '  "Good day!"  (2 words; line 2; app/words.py:2)' out
test ! -e was-run
test ! -e app/__pycache__

# A file is one file under any name, and one that can't be read is skipped once.
ln -s app same
ln -s nowhere app/broken.py
code=0
"$PROGRAM" --display show --root app same/words.py ./app/broken.py app/main.py same > out 2> err || code=$?
test "$code" = 1
grep -qxF '  "Good day!"  (2 words; line 2; same/words.py:2)' out
grep -qx 'Messages: 2 (0 incomplete)' out
test "$(grep -c '^SKIPPED' out)" = 1
rm app/broken.py

# A link that leaves the client's folder isn't read, and the report says so.
echo 'show("secret")' > outside.py
ln -s ../outside.py app/link.py
code=0
"$PROGRAM" --display show app > out 2> err || code=$?
test "$code" = 1
grep -q '^SKIPPED app/link.py' out
if grep -q secret out; then exit 1; fi
code=0
"$PROGRAM" --display show --root app outside.py > out 2> err || code=$?
test "$code" = 1
grep -q '^SKIPPED app/link.py' out
grep -q '^outside.py:1: show' out

# A report that can't be written says so, and has an exit code of its own.
code=0
"$PROGRAM" --display show app/shop.py > /dev/full 2> err || code=$?
test "$code" = 3
grep -q '^reassemble: the output is incomplete' err
