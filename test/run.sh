#!/bin/sh
# Runs the built program, $PROGRAM, with its real Python. It starts in an empty folder.
set -eu

mkdir app
cat > app/shop.py <<'END'
open("was-run", "w")
show("Your cart is " + ("empty" if not items else "full"))
END
cat > expected <<'END'
app/shop.py:2: show
  "Your cart is empty"  (4 words; line 2)
  "Your cart is full"  (4 words; line 2)

Messages: 1 (0 incomplete)
Variants: 2 different, of 2 listed
Words to quote: 8
END
"$PROGRAM" --display show app > out
diff expected out
test ! -e was-run

# A link that leaves the client's folder isn't read, and the report says so.
echo 'show("secret")' > outside.py
ln -s ../outside.py app/link.py
code=0
"$PROGRAM" --display show app > out 2> err || code=$?
test "$code" = 1
grep -q '^SKIPPED app/link.py' out
if grep -q secret out; then exit 1; fi

# A report that can't be written says so, and has an exit code of its own.
code=0
"$PROGRAM" --display show app/shop.py > /dev/full 2> err || code=$?
test "$code" = 3
grep -q '^reassemble: the output is incomplete' err
