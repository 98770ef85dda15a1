// The command's options, the files that it reads, and the forms of its report.
import server/scenarios { CommandResult }
import ./runner { run_on }

const project = `
  # app/inbox.py
  def f(n):
      text = "1 message" if n == 1 else f"{n} messages"
      show("You have " + text)
  # app/more/again.py
  show('You have 1 message')
  if 0: show('Gone')
  # app/notes.txt
  show('not Python')
  # app/.venv/other.py
  show('not theirs')
  # odd.py
  show(' "a", b ' if c else '=1+' + x)
  # broken.py
  show('a'
  `

test "a folder's messages are listed, and a repeated variant is counted once" with scenarios {
  report = `
    app/inbox.py:3: show
      "You have 1 message"  (4 words; lines 2, 3)
      "You have {n} messages"  (3 words; lines 2, 3)

    app/more/again.py:1: show
      "You have 1 message"  (counted at app/inbox.py:3; line 1)

    app/more/again.py:2: show
      never shown: the conditions that lead here can't all hold

    Messages: 3 (0 incomplete)
    Variants: 2 different, of 3 listed
    Words to quote: 7

    `
  expect run_on(project, "-d show app/") == CommandResult { stdout: report }
}

test "a message with too many variants is marked, and so is the total" with scenarios {
  report = `
    app/inbox.py:3: show
      "You have 1 message"  (4 words; lines 2, 3)
      INCOMPLETE: it has more variants than the limit

    Messages: 1 (1 incomplete)
    Variants: 1 different, of 1 listed
    Words to quote: at least 4

    `
  expect run_on(project, "-d show --max-variants 1 app/inbox.py")
    == CommandResult { stdout: report }
}

test "a file that can't be read or parsed is named, and the rest are counted" with scenarios {
  result = run_on(project, "-d show broken.py gone.py app/inbox.py")
  expect result.exit_code == 1 and result.stdout.ends_with("Words to quote: at least 7\n")
  expect result.stdout.contains("SKIPPED broken.py: line 1: '(' was never closed\n")
  expect result.stderr == """
    reassemble: skipped broken.py: line 1: '(' was never closed
    reassemble: skipped gone.py: no such file or folder

    """
}

test "a misspelled display is pointed out, and bad options are refused" with scenarios {
  expect run_on(project, "-d shwo app").stderr == "reassemble: found no message for shwo\n"
  for arguments in ["app", "-d show", "-d show:0 app", "-d show --max-variants 0 app"] {
    result = run_on(project, arguments)
    expect result.exit_code == 2 and result.stdout == ""
  }
}

test "a root has to be a folder" with scenarios {
  for root in ["nowhere", "odd.py"] {
    result = run_on(project, "-d show --root app --root {root} app")
    expect result.exit_code == 2 and result.stdout == "" and result.stderr.contains("--root")
  }
}

test "only named files are quoted, each once by its first name, and any other may be skipped"
    with scenarios {
  report = `
    app//inbox.py:3: show
      "You have 1 message"  (4 words; lines 2, 3)
      "You have {n} messages"  (3 words; lines 2, 3)

    SKIPPED gone.py: no such file or folder

    SKIPPED ./broken.py: line 1: '(' was never closed

    Messages: 1 (0 incomplete)
    Variants: 2 different, of 2 listed
    Words to quote: at least 7

    `
  result = run_on(
    project,
    "-d show --root . --root app --root . app//inbox.py gone.py ./app/inbox.py gone.py",
  )
  expect result.stdout == report and result.exit_code == 1
  expect run_on(project, "-d show --root . broken.py .").stdout.count("SKIPPED") == 1
}

test "a spreadsheet has a row for each variant, and runs none as a formula" with scenarios {
  rows = `
    File,Line,Display,Variant,Words to quote,Source lines,Notes
    app/inbox.py,3,show,You have 1 message,4,"2, 3",
    app/inbox.py,3,show,You have {n} messages,3,"2, 3",
    app/more/again.py,1,show,You have 1 message,0,1,counted at app/inbox.py:3
    app/more/again.py,2,show,,0,,never shown: the conditions that lead here can't all hold
    "odd.py","1","show"," ""a"", b ","2","1",""
    "odd.py","1","show","'=1+{x}","1","1",""
    gone.py,,,,0,,SKIPPED: no such file or folder

    `
  result = run_on(project, "-d show --csv app odd.py gone.py")
  expect result.stdout == "\u{feff}" + rows.replace("\n", "\r\n")
  expect result.exit_code == 1 and result.stderr.contains("Words to quote: at least 10\n")
}

test "a display may name its arguments by position or keyword, or join them" with scenarios {
  files = `
    # shop.py
    def leave(self, name):
        self.ui.ask("question", "Save your work?", title="Before you go")
        log("Closing", name, "now")
        print("Good", "bye", sep="-")
        show("icon", message="See you soon")
    `
  report = `
    shop.py:2: ui.ask
      "Save your work?"  (3 words; line 2)

    shop.py:2: ui.ask
      "Before you go"  (3 words; line 2)

    shop.py:3: log
      "Closing {name} now"  (2 words; line 3)

    shop.py:4: print
      "Good-bye"  (1 word; line 4)

    shop.py:5: show
      "See you soon"  (3 words; line 5)

    Messages: 5 (0 incomplete)
    Variants: 5 different, of 5 listed
    Words to quote: 12

    `
  expect run_on(files, "--display ui.ask:2,title -d 'log:*' -d print -d show shop.py")
    == CommandResult { stdout: report }
}

test "only the message that has more variants than --max-variants is marked" with scenarios {
  files = `
    # tea.py
    def order(is_hot, is_large):
        show(("Hot" if is_hot else "Iced") + (" large" if is_large else " small") + " tea")

    def pay(by_card):
        show("Pay by " + ("card" if by_card else "cash"))
    `
  report = `
    tea.py:2: show
      "Hot large tea"  (3 words; line 2)
      "Hot small tea"  (3 words; line 2)
      INCOMPLETE: it has more variants than the limit

    tea.py:5: show
      "Pay by card"  (3 words; line 5)
      "Pay by cash"  (3 words; line 5)

    Messages: 2 (1 incomplete)
    Variants: 4 different, of 4 listed
    Words to quote: at least 12

    `
  expect run_on(files, "-d show --max-variants 2 tea.py") == CommandResult { stdout: report }
}

test "plurals, escapes, blanks with one name and string methods are written out" with scenarios {
  files = `
    # notes.py
    from gettext import ngettext

    def tell(count, old, new):
        show(ngettext("%d file", "%d files", count) % count)
        show('Type "{" first\n')
        show(f"From {old.user.name} to {new.user.name}")
        show("  all done, ".strip()[:-1].capitalize() + "!")
    `
  report = `
    notes.py:4: show
      "{count} file"  (1 word; line 4)
      "{count} files"  (1 word; line 4)

    notes.py:5: show
      "Type \"{{\" first\n"  (2 words; line 5)

    notes.py:6: show
      "From {user_name} to {user_name_2}"  (2 words; line 6)

    notes.py:7: show
      "All done!"  (2 words; line 7)

    Messages: 4 (0 incomplete)
    Variants: 5 different, of 5 listed
    Words to quote: 8

    `
  expect run_on(files, "-d show notes.py") == CommandResult { stdout: report }
}

test "a folder's .py and .pyw files are read, but not hidden folders or installed libraries"
    with scenarios {
  files = `
    # app/main.py
    show("Welcome back")
    # app/window.pyw
    show("Close the window")
    # app/notes.txt
    show("Not code")
    # app/.cache/old.py
    show("Hidden text")
    # app/site-packages/lib.py
    show("Library text")
    # app/node_modules/tool.py
    show("Tool text")
    `
  report = `
    app/main.py:1: show
      "Welcome back"  (2 words; line 1)

    app/window.pyw:1: show
      "Close the window"  (3 words; line 1)

    Messages: 2 (0 incomplete)
    Variants: 2 different, of 2 listed
    Words to quote: 5

    `
  stderr = "reassemble: found no message for alert\n"
  expect run_on(files, "-d show -d alert app") == CommandResult { stdout: report, stderr }
}

test "a spreadsheet notes a repeat and a skipped file, and its totals go to standard error"
    with scenarios {
  files = `
    # till.py
    def till(total):
        show(f"Thanks, that is {total}")
        show("=Grand total")
        show(f"Thanks, that is {total}")
    `
  rows = `
    File,Line,Display,Variant,Words to quote,Source lines,Notes
    till.py,2,show,"Thanks, that is {total}",3,2,
    "till.py","3","show","'=Grand total","2","3",""
    till.py,4,show,"Thanks, that is {total}",0,4,counted at till.py:2
    gone.py,,,,0,,SKIPPED: no such file or folder

    `
  stderr = `
    Messages: 3 (0 incomplete)
    Variants: 2 different, of 3 listed
    Words to quote: at least 5
    reassemble: skipped gone.py: no such file or folder

    `
  stdout = "\u{feff}" + rows.replace("\n", "\r\n")
  expect run_on(files, "-d show --csv till.py gone.py")
    == CommandResult { exit_code: 1, stdout, stderr }
}

test "a display's positions count from 1" with scenarios {
  files = `
    # main.py
    show("Welcome back")
    `
  result = run_on(files, "-d show:0 main.py")
  expect result.exit_code == 2 and result.stdout == "" and result.stderr.contains("--display")
}
