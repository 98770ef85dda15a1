// The command's options, the files that it reads, and the forms of its report.
import server/scenarios { CommandResult }
import ./runner { run_on }

const project = `
  # app/inbox.py
  def f(n):
      text = "1 message" if n == 1 else f"{n} messages"
      show("You have " + text)
  # app/more/again.py
  show('You have 1 message')
  if 0: show('Gone')
  # app/notes.txt
  show('not Python')
  # app/.venv/other.py
  show('not theirs')
  # odd.py
  show(' "a", b ' if c else '=1+' + x)
  # broken.py
  show('a'
  `

test "a folder's messages are listed, and a repeated variant is counted once" with scenarios {
  report = `
    app/inbox.py:3: show
      "You have 1 message"  (4 words; lines 2, 3)
      "You have {n} messages"  (3 words; lines 2, 3)

    app/more/again.py:1: show
      "You have 1 message"  (counted at app/inbox.py:3; line 1)

    app/more/again.py:2: show
      never shown: the conditions that lead here can't all hold

    Messages: 3 (0 incomplete)
    Variants: 2 different, of 3 listed
    Words to quote: 7

    `
  expect run_on(project, "-d show app/") == CommandResult { stdout: report }
}

test "a message with too many variants is marked, and so is the total" with scenarios {
  report = `
    app/inbox.py:3: show
      "You have 1 message"  (4 words; lines 2, 3)
      INCOMPLETE: it has more variants than the limit

    Messages: 1 (1 incomplete)
    Variants: 1 different, of 1 listed
    Words to quote: at least 4

    `
  expect run_on(project, "-d show --max-variants 1 app/inbox.py")
    == CommandResult { stdout: report }
}

test "a file that can't be read or parsed is named, and the rest are counted" with scenarios {
  result = run_on(project, "-d show broken.py gone.py app/inbox.py")
  expect result.exit_code == 1 and result.stdout.ends_with("Words to quote: at least 7\n")
  expect result.stdout.contains("SKIPPED broken.py: line 1: '(' was never closed\n")
  expect result.stderr == """
    reassemble: skipped broken.py: line 1: '(' was never closed
    reassemble: skipped gone.py: no such file or folder

    """
}

test "a misspelled display is pointed out, and bad options are refused" with scenarios {
  expect run_on(project, "-d shwo app").stderr == "reassemble: found no message for shwo\n"
  for arguments in ["app", "-d show", "-d show:0 app", "-d show --max-variants 0 app"] {
    result = run_on(project, arguments)
    expect result.exit_code == 2 and result.stdout == ""
  }
}

test "a root has to be a folder" with scenarios {
  for root in ["nowhere", "odd.py"] {
    result = run_on(project, "-d show --root app --root {root} app")
    expect result.exit_code == 2 and result.stdout == "" and result.stderr.contains("--root")
  }
}

test "only named files are quoted, each once by its first name, and any other may be skipped"
    with scenarios {
  report = `
    app//inbox.py:3: show
      "You have 1 message"  (4 words; lines 2, 3)
      "You have {n} messages"  (3 words; lines 2, 3)

    SKIPPED gone.py: no such file or folder

    SKIPPED ./broken.py: line 1: '(' was never closed

    Messages: 1 (0 incomplete)
    Variants: 2 different, of 2 listed
    Words to quote: at least 7

    `
  result = run_on(
    project,
    "-d show --root . --root app --root . app//inbox.py gone.py ./app/inbox.py gone.py",
  )
  expect result.stdout == report and result.exit_code == 1
  expect run_on(project, "-d show --root . broken.py .").stdout.count("SKIPPED") == 1
}

test "a spreadsheet has a row for each variant, and runs none as a formula" with scenarios {
  rows = `
    File,Line,Display,Variant,Words to quote,Source lines,Notes
    app/inbox.py,3,show,You have 1 message,4,"2, 3",
    app/inbox.py,3,show,You have {n} messages,3,"2, 3",
    app/more/again.py,1,show,You have 1 message,0,1,counted at app/inbox.py:3
    app/more/again.py,2,show,,0,,never shown: the conditions that lead here can't all hold
    "odd.py","1","show"," ""a"", b ","2","1",""
    "odd.py","1","show","'=1+{x}","1","1",""
    gone.py,,,,0,,SKIPPED: no such file or folder

    `
  result = run_on(project, "-d show --csv app odd.py gone.py")
  expect result.stdout == "\u{feff}" + rows.replace("\n", "\r\n")
  expect result.exit_code == 1 and result.stderr.contains("Words to quote: at least 10\n")
}
