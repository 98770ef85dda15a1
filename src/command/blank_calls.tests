// Calls that aren't followed, and whose results fill a message's blanks.
import server/scenarios { CommandResult }
import ./runner { run_on }

test "a call that fetches a blank leaves a plural's tests linked" with scenarios {
  files = `
    # locks.py
    from helpers import format_names

    def tell(files):
        head = "This file" if len(files) == 1 else "These files"
        names = format_names(files)
        show(head + (" is" if len(files) == 1 else " are") + " locked: " + names)
    `
  report = `
    locks.py:6: show
      "This file is locked: {names}"  (4 words; lines 4, 6)
      "These files are locked: {names}"  (4 words; lines 4, 6)

    Messages: 1 (0 incomplete)
    Variants: 2 different, of 2 listed
    Words to quote: 8

    `
  expect run_on(files, "-d show locks.py") == CommandResult { stdout: report }
}

test "a method that fetches a blank leaves its object's tests linked" with scenarios {
  files = `
    # account.py
    def tell(user):
        title = "Mr" if user.is_male else "Ms"
        name = user.full_name()
        show(f"{title} {name} changed " + ("his" if user.is_male else "her") + " password.")
    `
  report = `
    account.py:4: show
      "Mr {name} changed his password."  (4 words; lines 2, 4)
      "Ms {name} changed her password."  (4 words; lines 2, 4)

    Messages: 1 (0 incomplete)
    Variants: 2 different, of 2 listed
    Words to quote: 8

    `
  expect run_on(files, "-d show account.py") == CommandResult { stdout: report }
}

test "a call that's written inside the message leaves its object's tests linked" with scenarios {
  files = `
    # cart.py
    def tell(cart):
        text = "One item" if cart.count == 1 else "Some items"
        text += f" worth {cart.total()} "
        show(text + ("is" if cart.count == 1 else "are") + " here.")
    `
  report = `
    cart.py:4: show
      "One item worth {cart_total} is here."  (5 words; lines 2, 3, 4)
      "Some items worth {cart_total} are here."  (5 words; lines 2, 3, 4)

    Messages: 1 (0 incomplete)
    Variants: 2 different, of 2 listed
    Words to quote: 10

    `
  expect run_on(files, "-d show cart.py") == CommandResult { stdout: report }
}

test "a call that fills a blank makes its changes if the message could otherwise never be shown"
    with scenarios {
  files = `
    # order.py
    def tell(order):
        if order.status == "new":
            receipt = order.send()
            if order.status == "sent":
                show(f"Your order is on its way, with receipt {receipt}.")
    `
  report = `
    order.py:5: show
      "Your order is on its way, with receipt {receipt}."  (8 words; line 5)

    Messages: 1 (0 incomplete)
    Variants: 1 different, of 1 listed
    Words to quote: 8

    `
  expect run_on(files, "-d show order.py") == CommandResult { stdout: report }
}

test "a call that fills a blank makes its changes if a piece of text would otherwise be dropped"
    with scenarios {
  files = `
    # form.py
    def tell(form):
        if not form.ok:
            fixes = form.repair()
            show(f"After {fixes} fixes, the form is " + ("now valid." if form.ok else "still wrong."))
    `
  report = `
    form.py:4: show
      "After {fixes} fixes, the form is now valid."  (7 words; line 4)
      "After {fixes} fixes, the form is still wrong."  (7 words; line 4)

    Messages: 1 (0 incomplete)
    Variants: 2 different, of 2 listed
    Words to quote: 14

    `
  expect run_on(files, "-d show form.py") == CommandResult { stdout: report }
}

test "a call whose result isn't a blank may still change its object" with scenarios {
  files = `
    # door.py
    def tell(door):
        was = "open" if door.is_open else "shut"
        name = door.label()
        ok = door.operate()
        show(f"{name} was {was}, and is " + ("open." if door.is_open else "shut."))
    `
  report = `
    door.py:5: show
      "{name} was open, and is open."  (5 words; lines 2, 5)
      "{name} was open, and is shut."  (5 words; lines 2, 5)
      "{name} was shut, and is open."  (5 words; lines 2, 5)
      "{name} was shut, and is shut."  (5 words; lines 2, 5)

    Messages: 1 (0 incomplete)
    Variants: 4 different, of 4 listed
    Words to quote: 20

    `
  expect run_on(files, "-d show door.py") == CommandResult { stdout: report }
}

test "a call that fills a blank in one variant changes nothing for any of them" with scenarios {
  files = `
    # tabs.py
    class Tabs(Window):
        def tell(self, verbose):
            head = "This tab" if self.count == 1 else "These tabs"
            title = self.get_title()
            text = head + (" closes" if self.count == 1 else " close")
            show(text + (f" with {title}." if verbose else " now."))
    `
  report = `
    tabs.py:6: show
      "This tab closes with {title}."  (4 words; lines 3, 5, 6)
      "This tab closes now."  (4 words; lines 3, 5, 6)
      "These tabs close with {title}."  (4 words; lines 3, 5, 6)
      "These tabs close now."  (4 words; lines 3, 5, 6)

    Messages: 1 (0 incomplete)
    Variants: 4 different, of 4 listed
    Words to quote: 16

    `
  expect run_on(files, "-d show tabs.py") == CommandResult { stdout: report }
}
