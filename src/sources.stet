// Finds and reads the client's files.
import cli
import io
import ./phrase { FileId }
import ./syntax { Module, RootedPath, Source }

// What a search finds. A folder is only listed if it can't be read. `below` is the path from the
// folder that was searched, and `identity` is the same however the file was spelled.
pub data Found { name: Text, below: Text, identity: Text, contents: Contents }

pub type Contents = code(List<u8>) | unreadable(Text)

pub fn is_folder(given: cli.File) -> Bool { io.stat(given.path())?.kind == :folder }

// Visits the file that's given, or else each Python file in the folder.
pub fn search(given: cli.File, visit: fn(Found)) {
  (path, name) = (given.path(), given.text())
  identity = real_path(path) else name

  // A folder that can't be searched is reported as a file that can't be read.
  var failures = List<(Text, Text)>()
  entries = {
    if not is_folder(given) {
      return visit(Found { name, below: "", identity, contents: read(path) })
    }

    io.walk(
      path,
      enter: below => is_own_code(below),
      on_failure: (below, e) => failures.push((below, "{e.reason}")),
    )
  } catch e {
    return visit(Found { name, below: "", identity, contents: :unreadable("{e.reason}") })
  }

  folder = name.trim_suffix("/")
  for (below, reason) in failures {
    visit(Found {
      name: "{folder}/{below}",
      below,
      identity: "{identity}/{below}",
      contents: :unreadable(reason),
    })
  }

  for entry in entries {
    below = entry.name
    if entry.stat.kind is :file | :link and (below.ends_with(".py") or below.ends_with(".pyw")) {
      contents = read(entry.path)

      // A link that leaves the folder can't be read, and mustn't stand for a file that can.
      target = if contents is :code(_) { real_path(entry.path) } else { none }
      visit(Found {
        name: "{folder}/{below}",
        below,
        identity: target else "{identity}/{below}",
        contents,
      })
    }
  }
}

fn read(path: Path) -> Contents {
  :code(io.read(path) catch e { return :unreadable("{e.reason}") })
}

// If this fails then so does reading, which gives the reason.
fn real_path(path: Path) -> Text? {
  io.real_path(path) catch _ { return none }
}

// Hidden folders and installed packages aren't the client's to translate.
fn is_own_code(folder: Str) -> Bool {
  not folder.split('/')
    .any(name => name.starts_with(".") or name is "site-packages" | "node_modules")
}

// Each file that's under a root or is named, once. The lists are in one order, which doesn't depend
// on how the files are named. `named` has their positions, in the order that the paths give them.
pub data Project {
  names: List<Text> = [],
  sources: List<Source> = [],
  problems: List<Text?> = [],
  named: Set<FileId> = Set(),
}

pub fn Project.gather(roots: [cli.File], paths: [cli.File]) -> Project {
  var files = Map<Text, (Found, List<RootedPath>)>()
  for root, folder in roots {
    search(folder, found => {
      path = RootedPath { root, path: found.below }
      files.get_or_insert(found.identity, (found, [])).1.push(path)
    })
  }

  var named = Map<Text, Found>()
  for path in paths {
    search(path, found => _ = named.get_or_insert(found.identity, found))
  }

  for identity in named.keys().sorted() { _ = files.get_or_insert(identity, (named[identity], [])) }

  var project = Project {}
  for identity, (found, rooted) in files {
    (code, problem): (List<u8>, Text?) = match found.contents {
      :code(code) => (code, none)
      :unreadable(reason) => ([], reason)
    }

    project.names.push(named.get(identity)?.name else found.name)
    project.sources.push(Source { code, paths: rooted })
    project.problems.push(problem)
  }

  project.named.extend(named.keys().filter_map(identity => files.position(identity)))
  project
}

// Why the file is skipped, if it is.
pub fn Project.problem(self, module: Module, file: FileId) -> Text? {
  @problems[file] else module.files[file].problem
}
