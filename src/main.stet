// reassemble --display NAME [--root FOLDER] PATH...
//
// Lists the whole sentences that Python code glues together, with a word count for a quote.
import cli
import io
import parallel
import system
import ./displays { Display }
import ./flow/flow { Known }
import ./messages { Message, find_messages }
import ./phrase { FileId }
import ./report { Report, belongs }
import ./sources { Found, Project }
import ./syntax { Module, Syntax }
import ./variants { Limit }

// Lists the whole sentences that Python code builds from pieces, and counts their words.
data Options {
  paths: Paths,               // Python files, or folders to search for them
  displays: Names,            // a function that shows text, as NAME or NAME:ARGUMENT,...
  roots: List<cli.File>,      // a folder where imports begin, so that they are followed
  csv: Bool,                  // write a spreadsheet, with the totals on standard error
  words_only: Bool,           // leave out the messages that have nothing to translate
  max_variants: Limit = 100,  // the most variants to list for one message
}

type Paths = List<cli.File> where it.size > 0
type Names = List<Text> where it.size > 0, "is required"

Options is cli.Cli {
  paths as "PATH",
  displays as "-d --display NAME",
  roots as "--root FOLDER",
  max_variants as "--max-variants N"
}

const program = "reassemble"

type Survey { displays: List<Display>, limit: Limit, report: Report }

fn Survey.add_alone(edit self, found: Found) {
  // All of a file's messages that belong in the report go into it, or else it's named as skipped.
  claim (any find_messages returned messages { @has_added(old self, messages) })
    or @has_skipped(old self, found.name)

  match found.contents {
    :code(code) => {
      module = Syntax.parse(code) catch e { return @report.skip(found.name, e.reason) }
      @add_messages([found.name], find_messages(module, 0, @displays, Known.new(module), @limit))
    }
    :unreadable(reason) => @report.skip(found.name, reason)
  }
}

spec fn Survey.has_added(self, earlier: Survey, messages: List<Message>) -> Bool {
  kept = messages.filter(message => belongs(message, earlier.report.is_words_only))
  @report.messages() == earlier.report.messages() + kept
}

spec fn Survey.has_skipped(self, earlier: Survey, name: Str) -> Bool {
  @report.skipped.size > earlier.report.skipped.size and @report.skipped.last()?.file == name
}

fn Survey.add_project(edit self, project: Project) {
  // Each named file is added once, with the messages that were found for it.
  claim Survey.add_linked.calls.size == project.named.size
  claim every file in project.named {
    any Survey.add_linked(_, _, _, added, _) returned _ { added == file }
  }

  claim before Survey.add_linked(_, _, module, file, messages) {
    last Known.about returned known
      and project.named.has(file)
      and messages == find_messages(module, file, old @displays, known, old @limit)
  }

  module = Syntax.link(project.sources)
  known = Known.about(module, @displays)
  named = project.named.keys()
  found = parallel.map(named, file => find_messages(module, file, @displays, known, @limit))
  for at, messages in take found { @add_linked(project, module, named[at], messages) }

  for file, _ in module.files {
    if not project.named.has(file) and project.problem(module, file) is some(reason) {
      @report.skip(project.names[file], reason)
    }
  }
}

fn Survey.add_linked(
  edit self,
  project: Project,
  module: Module,
  file: FileId,
  take messages: List<Message>,
) {
  // The same goes for a file that's read with others.
  claim @has_added(old self, old messages) or @has_skipped(old self, project.names[file])

  match project.problem(module, file) {
    some(reason) => @report.skip(project.names[file], reason)
    none => @add_messages(project.names, messages)
  }
}

fn Survey.add_messages(edit self, names: [Text], take messages: List<Message>) {
  claim @has_added(old self, old messages)

  for message in take messages { @report.add(names, message) }
}

fn warn(message: Str) { io.print_error("{program}: {message}") }

fn main() -> u8 {
  claim never uses files except [files.read]
  claim never uses programs

  options = cli.read<Options>(program) catch e { return cli.report(e) }
  var survey = Survey {
    displays: [],
    limit: options.max_variants,
    report: Report.new(options.words_only),
  }

  for name in options.displays {
    survey.displays.push(
      Display.parse(name) else return cli.report(
        cli.invalid(program, "--display takes NAME or NAME:ARGUMENT,..., as in ui.ask:2,title")
      )
    )
  }

  for root in options.roots {
    if not (sources.is_folder(root) catch _ { false }) {
      return cli.report(cli.invalid(program, "--root takes a folder, and {root} isn't one"))
    }
  }

  if options.roots.is_empty() {
    for path in options.paths { sources.search(path, found => survey.add_alone(found)) }
  } else {
    survey.add_project(Project.gather(options.roots, options.paths))
  }

  report = survey.report
  io.with_stdout(add => add(if options.csv { report.as_csv() } else { report.as_text() })) catch e {
    return io.report(3, "{system.unquoted_line(program)}: the output is incomplete: {e}")
  }

  if options.csv { io.print_error(report.totals().trim_end()) }
  for display in survey.displays {
    if not report.has_call_of(display.name) { warn("found no message for {display.name}") }
  }

  for skipped in report.skipped { warn("skipped {skipped.file}: {skipped.reason}") }
  if report.skipped.is_empty() { 0 } else { 1 }
}
