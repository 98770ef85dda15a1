// reassemble --display NAME PATH...
//
// Lists the whole sentences that Python code glues together, with a word count for a quote.
import cli
import io
import system
import ./displays { Display }
import ./messages { find_messages }
import ./report { Report }
import ./variants { Limit }

// Lists the whole sentences that Python code builds from pieces, and counts their words.
data Options {
  paths: Paths,               // Python files, or folders to search for them
  displays: Names,            // a function that shows text, as NAME or NAME:ARGUMENT,...
  csv: Bool,                  // write a spreadsheet, with the totals on standard error
  max_variants: Limit = 100,  // the most variants to list for one message
}

type Paths = List<cli.File> where it.size > 0
type Names = List<Text> where it.size > 0, "is required"

Options is cli.Cli {
  paths as "PATH", displays as "-d --display NAME", max_variants as "--max-variants N"
}

const program = "reassemble"

type Survey { displays: List<Display>, limit: Limit, report: Report }

fn Survey.add_path(edit self, path: Path, name: Str) {
  if io.stat(path)?.kind != :folder { return @add_file(path, name) }

  folder = name.trim_suffix("/")
  entries = io.walk(
    path,
    enter: below => is_own_code(below),
    on_failure: (below, e) => @report.skip("{folder}/{below}", "{e.reason}"),
  )
  for entry in entries {
    if entry.stat.kind is :file | :link
        and (entry.name.ends_with(".py") or entry.name.ends_with(".pyw")) {
      @add_file(entry.path, "{folder}/{entry.name}")
    }
  }
}

// Hidden folders and installed packages aren't the client's to translate.
fn is_own_code(folder: Str) -> Bool {
  not folder.split('/')
    .any(name => name.starts_with(".") or name is "site-packages" | "node_modules")
}

fn Survey.add_file(edit self, path: Path, name: Str) {
  // All of a file's messages go into the report, or else the file is named as skipped.
  claim (any find_messages returned found {
    @report.messages() == (old @report).messages() + found
  }) or (@report.skipped.size > old @report.skipped.size and @report.skipped.last()?.file == name)

  source = io.read(path) catch e { return @report.skip(name, "{e.reason}") }
  found = find_messages(source, @displays, @limit) catch e { return @report.skip(name, e.reason) }
  spec all = found
  for at, message in take found {
    invariant @report.messages() == (old @report).messages() + all[..at]

    @report.add([name], message)
  }
}

fn warn(message: Str) { io.print_error("{program}: {message}") }

fn main() -> u8 {
  claim never uses files except [files.read]
  claim never uses programs

  options = cli.read<Options>(program) catch e { return cli.report(e) }
  var survey = Survey { displays: [], limit: options.max_variants, report: Report.new() }
  for name in options.displays {
    survey.displays.push(
      Display.parse(name) else return cli.report(
        cli.invalid(program, "--display takes NAME or NAME:ARGUMENT,..., as in ui.ask:2,title")
      )
    )
  }

  for path in options.paths {
    survey.add_path(path.path(), path.text()) catch e {
      survey.report.skip(path.text(), "{e.reason}")
    }
  }

  report = survey.report
  io.with_stdout(add => add(if options.csv { report.as_csv() } else { report.as_text() })) catch e {
    return io.report(3, "{system.unquoted_line(program)}: the output is incomplete: {e}")
  }

  if options.csv { io.print_error(report.totals().trim_end()) }
  for display in survey.displays {
    if not report.has_call_of(display.name) { warn("found no message for {display.name}") }
  }

  for skipped in report.skipped { warn("skipped {skipped.file}: {skipped.reason}") }
  if report.skipped.is_empty() { 0 } else { 1 }
}
