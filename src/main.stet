// rewrap [OPTIONS] FILE...
// rewrap [OPTIONS] --diff
//
// Reads the command line and the files, and saves what the rewrap module makes of them.
import cli
import file_details
import io
import system
import ./choice { LineList }
import ./languages { Language }
import ./page { Page, TabWidth, Width }
import ./preview
import ./rewrap
import ./scanner
import ./unified_diff { Change }

// A preview or a check changes no file, and any other run changes one only by replacing the whole
// of it.
claim never uses files except [files.read, io.update]

claim before io.update(_, _, _, _) {
  any cli.read<Options>(_, _, _, _, _) returned options {
    not options.preview and not options.check
  }
}

// Rewraps overlong prose in source comments, and saves the files in place. Tables, drawings and
// sample code keep their shape.
data Options {
  files: List<cli.File>,
  preview: Bool,  // explain each classification and show the changes, but save nothing
  check: Bool,  // list what would be refilled and save nothing; exit with 3 if any
  lines: LineList?,  // only rewrap the paragraphs on these lines of one FILE, such as 7,12-30
  diff: Bool,  // only rewrap the lines that a unified diff on standard input adds
  sentences: Bool,  // start sentences on new lines in each paragraph that's refilled
  width: Width = 80,  // refill paragraphs that go past this column
  tab_width: TabWidth = 4,  // the columns between tab stops
  language: Language?,  // the files' language, if their names don't tell
}
  where not (check and preview), "--check can't be used with --preview",
    not diff or (files.is_empty() and lines is none), "--diff takes no FILE and no --lines",
    lines is none or files.size == 1, "--lines takes exactly one FILE",
    diff or files.size > 0, "too few arguments for FILE...: expected at least 1"

Options is cli.Cli {
  files as "FILE",
  preview as "-p --preview",
  lines as "--lines LIST",
  width as "-w --width",
  language as "-l --language"
}

table Refusal      | message: Str {
  missing          | "no such file or folder"
  not_text         | "it isn't UTF-8 text"
  unknown_language | "can't tell its language, so name one with --language"
  outside          | "a diff can only name a file below the current folder"
  mismatch         | "doesn't match the diff"
}

fn text_of(bytes: [u8]) -> Str { bytes.utf8() else fail Refusal.not_text }

// `change` is what the diff says of the file, if there's a diff.
fn rewrapped(name: Str, source: Str, change: Change?, options: Options) -> rewrap.Rewrapped {
  language = options.language else languages.detect(name, source) else fail Refusal.unknown_language
  page = Page {
    width: options.width,
    tab_width: options.tab_width,
    breaks_sentences: options.sentences,
  }

  some(changed) = change else return rewrap.run(source, language, page, options.lines?.ranges)
  if not changed.matches(source) { fail Refusal.mismatch }
  rewrap.run(source, language, page, changed.added())
}

// Prints a preview or a check of the file. Returns whether there was anything to print.
fn report_on_file(name: Str, path: Path, change: Change?, options: Options) -> Bool {
  bytes = io.read(path)
  source = text_of(bytes)
  findings = rewrapped(name, source, change, options).findings
  report = if options.check {
    preview.list_refills(name, source, findings)
  } else {
    preview.explain(name, source, findings)
  }

  if not report.is_empty() { Console.print(report.trim_suffix("\n")) }
  not report.is_empty()
}

// If an editor saves the file meanwhile, the update starts again from what it saved.
fn rewrap_file(name: Str, path: Path, change: Change?, options: Options) {
  var refilled = 0
  io.update(path, contents => {
    source = text_of(contents else fail Refusal.missing)
    rewrap.Rewrapped { text, findings } = rewrapped(name, source, change, options)
    refilled = findings.count(finding => finding.is_refilled())
    copy text.bytes
  })

  if refilled > 0 {
    io.print_error("{name}: refilled {refilled.with_noun("paragraph", "paragraphs")}")
  }
}

// How it went with one file, from best to worst. The worst gives the run its exit code.
table Status   | exit_code: u8 {
  fine         | 0
  needs_refill | 3
  failed       | 1
}

fn Status.or_worse(self, other: Status) -> Status {
  if Int(other) > Int(self) { other } else { self }
}

fn process(name: Str, path: Path, change: Change?, options: Options) -> Status {
  // A preview or a check changes no file.
  claim if options.preview or options.check { io.update never called }
  claim never uses files except [files.read, io.update]

  if options.preview or options.check {
    has_reported = report_on_file(name, path, change, options)
    return if options.check and has_reported { :needs_refill } else { :fine }
  }

  rewrap_file(name, path, change, options)
  :fine
}

// Nothing that a diff names can lead out of the current folder, even through a symbolic link.
fn process_change(change: Change, options: Options) -> Status {
  folder: Path = "."
  below = unified_diff.simplified(change.name)
  path = folder.inside(below) else fail Refusal.outside
  if options.language is none and not has_language(change.name, path) { return :fine }

  // A save won't follow a link at the end of such a path.
  target = if kind_of(path) is :link {
    file_details.resolve_inside(folder, below, :follow)
  } else {
    path
  }

  process(change.name, target, change, options)
}

// A diff may name anything, such as a picture, a submodule's folder or a file that's gone.
fn has_language(name: Str, path: Path) -> Bool {
  if languages.detect(name, "") is not none { return true }
  if kind_of(path) is not :file { return false }
  bytes = io.read(path) catch io.Error { reason: :denied, .. } { return false }
  languages.detect(name, bytes.cut('\n').0.utf8_lossy()) is not none
}

fn kind_of(path: Path) -> system.FileKind? { file_details.metadata(path, follow: false)?.kind }

// A file that can't be rewrapped doesn't stop the others.
fn reporting_failure(
  name: Str,
  work: fn() -> Status fails Refusal | scanner.Unclosed | rewrap.FailedAudit | io.Error,
) -> Status {
  work() catch e {
    problem = match e {
      Refusal(refusal) => "{name}: {refusal.message}"
      scanner.Unclosed(unclosed) =>
        "{name}:{unclosed.line_number}: a string or a comment starts here and never ends"
      rewrap.FailedAudit(_) => "{name}: left as it was, since a bug in rewrap would have damaged it"
      io.Error(error) => "{error.unquoted()}"
    }

    Log.line("rewrap: {system.unquoted_line(problem)}")
    Status.failed
  }
}

// The whole diff is read before any file is touched.
fn process_diff(options: Options) -> u8 {
  input = io.read_stdin() catch e { return io.report(2, "rewrap: {e}") }
  changes = unified_diff.read(input) catch e {
    return io.report(2, "rewrap: {system.unquoted_line(e.message())}")
  }

  var status = Status.fine
  for change in changes {
    status = status.or_worse(reporting_failure(change.name, () => {
      // An error should name the file as the diff does, and not as "./a.c".
      process_change(change, options) catch io.Error(e) { fail io.Error { ..e, path: change.name } }
    }))
  }

  status.exit_code
}

fn main() -> u8 {
  options = cli.read<Options>("rewrap") catch e { return cli.report(e) }
  if options.diff { return process_diff(options) }

  var status = Status.fine
  for file in options.files {
    name = file.text()
    status =
      status.or_worse(reporting_failure(name, () => process(name, file.path(), none, options)))
  }

  status.exit_code
}
