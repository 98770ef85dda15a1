// Tests of a value against named choices, such as `Status.NEW`.
import ../helpers { messages_in }
import ../report { Report }

fn report_on(file: Str, source: Str) -> Text {
  var report = Report.new()
  for message in messages_in(source) { report.add(file, message) }
  report.as_text()
}

test "an order isn't both new and sent" {
  source = `
    from enum import Enum, auto

    class Status(Enum):
        NEW = auto()
        PAID = auto()
        SENT = auto()

    def tell(status):
        if status == Status.NEW:
            text = "Your order is new. "
        elif status == Status.PAID:
            text = "Your order is paid. "
        elif status == Status.SENT:
            text = "Your order was sent. "
        else:
            return
        text += "Track it online." if status == Status.SENT else "You can still cancel."
        show(text)
    `
  expect report_on("order.py", source) == `
    order.py:18: show
      "Your order is new. You can still cancel."  (8 words; lines 10, 17, 18)
      "Your order is paid. You can still cancel."  (8 words; lines 12, 17, 18)
      "Your order was sent. Track it online."  (7 words; lines 14, 17, 18)

    Messages: 1 (0 incomplete)
    Variants: 3 different, of 3 listed
    Words to quote: 23

    `
}

test "a class's whole numbers are choices, through self or by its name" {
  source = `
    class Ticket:
        OPEN = 0
        CLOSED = 1

        def tell(self):
            text = "The ticket is open." if self.state == self.OPEN else "The ticket is not open."
            if self.state == Ticket.CLOSED:
                text += " Reopen it?"
            show(text)
    `
  expect report_on("ticket.py", source) == `
    ticket.py:9: show
      "The ticket is not open. Reopen it?"  (7 words; lines 6, 8, 9)
      "The ticket is open."  (4 words; lines 6, 9)
      "The ticket is not open."  (5 words; lines 6, 9)

    Messages: 1 (0 incomplete)
    Variants: 3 different, of 3 listed
    Words to quote: 16

    `
}

test "match cases, membership and identity are linked" {
  source = `
    import enum

    class Size(enum.IntEnum):
        SMALL = 1
        MEDIUM = 2
        LARGE = 3

    def tell(size):
        match size:
            case Size.SMALL:
                text = "A small parcel"
            case Size.MEDIUM:
                text = "A medium parcel"
            case Size.LARGE:
                text = "A large parcel"
            case _:
                return
        text += " goes by post" if size in (Size.SMALL, Size.MEDIUM) else " goes by van"
        if size is Size.LARGE:
            text += ", at extra cost"
        show(text + ".")
    `
  expect report_on("match.py", source) == `
    match.py:21: show
      "A large parcel goes by van, at extra cost."  (9 words; lines 15, 18, 20, 21)
      "A small parcel goes by post."  (6 words; lines 11, 18, 21)
      "A medium parcel goes by post."  (6 words; lines 13, 18, 21)

    Messages: 1 (0 incomplete)
    Variants: 3 different, of 3 listed
    Words to quote: 21

    `
}

test "two names for one value are one choice" {
  source = `
    from enum import Enum

    class Job(Enum):
        BUSY = 1
        DONE = 2
        FINISHED = 2

    def tell(job):
        text = "The job is done" if job == Job.DONE else "The job is not done"
        show(text + (", so collect it." if job == Job.FINISHED else ", so wait."))
    `
  expect report_on("alias.py", source) == `
    alias.py:10: show
      "The job is done, so collect it."  (7 words; lines 9, 10)
      "The job is not done, so wait."  (7 words; lines 9, 10)

    Messages: 1 (0 incomplete)
    Variants: 2 different, of 2 listed
    Words to quote: 14

    `
}

test "a value that has changed may be another choice" {
  source = `
    from enum import Enum

    class Door(Enum):
        OPEN = 1
        SHUT = 2

    def tell(door):
        text = "It was open" if door == Door.OPEN else "It was not open"
        door = read_sensor()
        show(text + (" and is now shut." if door == Door.SHUT else " and is not shut."))
    `
  expect report_on("changed.py", source) == `
    changed.py:10: show
      "It was open and is now shut."  (7 words; lines 8, 10)
      "It was open and is not shut."  (7 words; lines 8, 10)
      "It was not open and is now shut."  (8 words; lines 8, 10)
      "It was not open and is not shut."  (8 words; lines 8, 10)

    Messages: 1 (0 incomplete)
    Variants: 4 different, of 4 listed
    Words to quote: 30

    `
}

test "a name that the file assigns elsewhere may be any choice" {
  source = `
    class Limits:
        LOW = 1
        HIGH = 2

    def configure(value):
        Limits.HIGH = value

    def tell(level):
        text = "At the low mark" if level == Limits.LOW else "Off the low mark"
        show(text + (" and at the high one." if level == Limits.HIGH else "."))
    `
  expect report_on("setting.py", source) == `
    setting.py:10: show
      "At the low mark and at the high one."  (9 words; lines 9, 10)
      "At the low mark."  (4 words; lines 9, 10)
      "Off the low mark and at the high one."  (9 words; lines 9, 10)
      "Off the low mark."  (4 words; lines 9, 10)

    Messages: 1 (0 incomplete)
    Variants: 4 different, of 4 listed
    Words to quote: 26

    `
}

test "imported names may be the same choice" {
  source = `
    from models import Role

    def tell(role):
        text = "You own this page" if role == Role.OWNER else "You can read this page"
        show(text + (" and may edit it." if role == Role.EDITOR else "."))
    `
  expect report_on("imported.py", source) == `
    imported.py:5: show
      "You own this page and may edit it."  (8 words; lines 4, 5)
      "You own this page."  (4 words; lines 4, 5)
      "You can read this page and may edit it."  (9 words; lines 4, 5)
      "You can read this page."  (5 words; lines 4, 5)

    Messages: 1 (0 incomplete)
    Variants: 4 different, of 4 listed
    Words to quote: 26

    `
}
