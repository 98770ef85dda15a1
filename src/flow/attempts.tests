import ../helpers { gaps, listed, sentences }

test "a handler sees the text as it was wherever the body may raise" {
  source = `
    step = "start"
    try:
        step = "read"
        read()
        step = "write"
        write()
        step = "end"
    except OSError as step_error:
        show(f"Couldn't {step}: {step_error}")
    else:
        show("At the " + step)
    `
  expect listed(source)
    == ["At the end", `Couldn't read: {step_error}`, `Couldn't write: {step_error}`]
  expect gaps(source) == [:hidden_text]
}

test "what a handler sets stays together" {
  expect sentences(`
    try:
        save()
        text, ok = "Saved", True
    except ValueError:
        text, ok = "Invalid", False
    except OSError:
        text, ok = "Failed", False
    show(text + ("." if ok else "!"))
    `)
    == ["Failed!", "Invalid!", "Saved."]
}

test "a cleanup sees every way out, and the code after it only the normal one" {
  expect sentences(`
    def f(early):
        try:
            text = "raised"
            work()
            if early:
                text = "returned"
                return
            text = "ended"
        finally:
            show("It " + text)
        show("After it " + text)
    `)
    == ["After it ended", "It ended", "It raised", "It returned"]
}

test "an exception can pass an inner handler, or be suppressed" {
  expect sentences(`
    try:
        try:
            text = "a"
            work()
        except KeyError:
            text = "b"
            raise
    except Exception:
        show(text)
    `)
    == ["a", "b"]
  expect sentences("t = 'a'\nwith suppress(OSError):\n  work()\n  t = 'b'\nshow(t)") == ["a", "b"]
}

test "deeply nested cleanups end" {
  // Walking each cleanup for two ways out would pass `max_repetitions` by the seventh level.
  levels =
    List.filled_by(60, level => "{" ".repeat(level)}try: work()\n{" ".repeat(level)}finally:\n")
  expect sentences(levels.join("") + " ".repeat(60) + "show('a')") == ["a"]
}

test "what a cleanup does is seen after a return" {
  expect sentences(`
    def save(job):
        job.state = "busy"
        try: return job.size
        finally: job.state = "done"
    save(job)
    show("The job is " + job.state)
    `)
    == ["The job is done"]
}

test "a cleanup's own return replaces the one that it's run for" {
  expect sentences(`
    def word(a, b):
        try:
            if a: return "early"
        finally:
            if b: return "late"
        return "end"
    show(word(a, b) + ("!" if b else "."))
    `)
    == ["early.", "end.", "late!"]
}
