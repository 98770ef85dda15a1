// Finds and reads the client's files.
import cli
import file_details
import io
import ./phrase { FileId }
import ./syntax { Module, RootedPath, Source }

// What a search finds. A folder is only listed if it can't be read. `below` is the path from the
// folder that was searched, and `identity` is the same however the file was spelled.
pub data Found { name: Text, below: Text, identity: Text, contents: Contents }

pub type Contents = code(List<u8>) | unreadable(Text)

pub fn is_folder(given: cli.File) -> Bool { io.stat(given.path())?.kind == :folder }

// Visits the file that's given, or else each Python file in the folder.
pub fn search(given: cli.File, visit: fn(Found)) {
  (path, name) = (given.path(), given.text())

  // A folder that can't be searched is reported as a file that can't be read.
  var failures = List<(Text, Text)>()
  entries = {
    if not is_folder(given) { return visit(Found.at(path, name, "", read(path))) }
    io.walk(
      path,
      enter: below => is_own_code(below),
      on_failure: (below, e) => failures.push((below, "{e.reason}")),
    )
  } catch e {
    return visit(Found.at(path, name, "", :unreadable("{e.reason}")))
  }

  folder = name.trim_suffix("/")
  for (below, reason) in failures {
    inner = entries.first_where(entry => entry.name == below)?.path else path
    visit(Found.at(inner, "{folder}/{below}", below, :unreadable(reason)))
  }

  for entry in entries {
    below = entry.name
    if entry.stat.kind is :file | :link and (below.ends_with(".py") or below.ends_with(".pyw")) {
      visit(Found.at(entry.path, "{folder}/{below}", below, read(entry.path)))
    }
  }
}

// A link that can't be read is known by itself, and not by where it leads, which may be readable.
fn Found.at(path: Path, name: Str, below: Str, take contents: Contents) -> Found {
  identity = {
    if contents is :code(_) {
      io.real_path(path)
    } else {
      file_details.metadata(path, follow: false).map(own => "{own.device} {own.inode}") else name
    }
  } catch _ {
    // It's just gone, or can't be looked at, so its name is all that there is.
    copy name
  }

  Found { name, below, identity, contents }
}

fn read(path: Path) -> Contents {
  :code(io.read(path) catch e { return :unreadable("{e.reason}") })
}

// Hidden folders and installed packages aren't the client's to translate.
fn is_own_code(folder: Str) -> Bool {
  not folder.split('/')
    .any(name => name.starts_with(".") or name is "site-packages" | "node_modules")
}

// Each file that's under a root or is named, once. The lists are in one order, which doesn't depend
// on how the files are named. `named` has their positions, in the order that the paths give them.
pub data Project {
  names: List<Text> = [],
  sources: List<Source> = [],
  problems: List<Text?> = [],
  named: Set<FileId> = Set(),
}

pub fn Project.gather(roots: [cli.File], paths: [cli.File]) -> Project {
  var files = Map<Text, (Found, List<RootedPath>)>()
  for root, folder in roots {
    search(folder, found => {
      path = RootedPath { root, path: found.below }
      files.get_or_insert(found.identity, (found, [])).1.push(path)
    })
  }

  var named = Map<Text, Found>()
  for path in paths {
    search(path, found => _ = named.get_or_insert(found.identity, found))
  }

  for identity in named.keys().sorted() { _ = files.get_or_insert(identity, (named[identity], [])) }

  var project = Project {}
  for identity, (found, rooted) in files {
    (code, problem): (List<u8>, Text?) = match found.contents {
      :code(code) => (code, none)
      :unreadable(reason) => ([], reason)
    }

    project.names.push(named.get(identity)?.name else found.name)
    project.sources.push(Source { code, paths: rooted })
    project.problems.push(problem)
  }

  project.named.extend(named.keys().filter_map(identity => files.position(identity)))
  project
}

// Why the file is skipped, if it is.
pub fn Project.problem(self, module: Module, file: FileId) -> Text? {
  @problems[file] else module.files[file].problem
}
