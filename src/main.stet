// reassemble --display NAME [--root FOLDER] PATH...
//
// Lists the whole sentences that Python code glues together, with a word count for a quote.
import cli
import io
import system
import ./displays { Display }
import ./flow/flow { Known }
import ./messages { find_messages }
import ./phrase { FileId }
import ./report { Report }
import ./sources { Found, Project }
import ./syntax { Module, Syntax }
import ./variants { Limit }

// Lists the whole sentences that Python code builds from pieces, and counts their words.
data Options {
  paths: Paths,               // Python files, or folders to search for them
  displays: Names,            // a function that shows text, as NAME or NAME:ARGUMENT,...
  roots: List<cli.File>,      // a folder where imports begin, so that they are followed
  csv: Bool,                  // write a spreadsheet, with the totals on standard error
  max_variants: Limit = 100,  // the most variants to list for one message
}

type Paths = List<cli.File> where it.size > 0
type Names = List<Text> where it.size > 0, "is required"

Options is cli.Cli {
  paths as "PATH",
  displays as "-d --display NAME",
  roots as "--root FOLDER",
  max_variants as "--max-variants N"
}

const program = "reassemble"

type Survey { displays: List<Display>, limit: Limit, report: Report }

fn Survey.add_alone(edit self, found: Found) {
  // The file's messages are added, or else it's named as skipped.
  claim Survey.add_messages returned _ or @has_skipped(found.name, old @report.skipped.size)

  match found.contents {
    :code(code) => {
      module = Syntax.parse(code) catch e { return @report.skip(found.name, e.reason) }
      @add_messages(module, Known.nothing(), 0, [found.name])
    }
    :unreadable(reason) => @report.skip(found.name, reason)
  }
}

spec fn Survey.has_skipped(self, name: Str, earlier: Size) -> Bool {
  @report.skipped.size > earlier and @report.skipped.last()?.file == name
}

fn Survey.add_project(edit self, project: Project) {
  module = Syntax.link(project.sources)
  known = Known.about(module, @displays)
  for file in project.named { @add_linked(project, module, known, file) }
  for file, _ in module.files {
    if not project.named.has(file) and project.problem(module, file) is some(reason) {
      @report.skip(project.names[file], reason)
    }
  }
}

fn Survey.add_linked(edit self, project: Project, module: Module, known: Known, file: FileId) {
  // The file's messages are added, or else it's named as skipped.
  claim Survey.add_messages(file: file) returned _
    or @has_skipped(project.names[file], old @report.skipped.size)

  if project.problem(module, file) is some(reason) {
    return @report.skip(project.names[file], reason)
  }

  @add_messages(module, known, file, project.names)
}

fn Survey.add_messages(edit self, module: Module, known: Known, file: FileId, names: [Text]) {
  // All of a file's messages go into the report.
  claim any find_messages returned found { @report.messages() == (old @report).messages() + found }

  found = find_messages(module, file, @displays, known, @limit)
  spec all = found
  for at, message in take found {
    invariant @report.messages() == (old @report).messages() + all[..at]

    @report.add(names, message)
  }
}

fn warn(message: Str) { io.print_error("{program}: {message}") }

fn main() -> u8 {
  claim never uses files except [files.read]
  claim never uses programs

  options = cli.read<Options>(program) catch e { return cli.report(e) }
  var survey = Survey { displays: [], limit: options.max_variants, report: Report.new() }
  for name in options.displays {
    survey.displays.push(
      Display.parse(name) else return cli.report(
        cli.invalid(program, "--display takes NAME or NAME:ARGUMENT,..., as in ui.ask:2,title")
      )
    )
  }

  for root in options.roots {
    if not (sources.is_folder(root) catch _ { false }) {
      return cli.report(cli.invalid(program, "--root takes a folder, and {root} isn't one"))
    }
  }

  if options.roots.is_empty() {
    for path in options.paths { sources.search(path, found => survey.add_alone(found)) }
  } else {
    survey.add_project(Project.gather(options.roots, options.paths))
  }

  report = survey.report
  io.with_stdout(add => add(if options.csv { report.as_csv() } else { report.as_text() })) catch e {
    return io.report(3, "{system.unquoted_line(program)}: the output is incomplete: {e}")
  }

  if options.csv { io.print_error(report.totals().trim_end()) }
  for display in survey.displays {
    if not report.has_call_of(display.name) { warn("found no message for {display.name}") }
  }

  for skipped in report.skipped { warn("skipped {skipped.file}: {skipped.reason}") }
  if report.skipped.is_empty() { 0 } else { 1 }
}
