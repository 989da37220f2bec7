// rewrap [OPTIONS] FILE...
//
// Reads the command line and the files, and saves what the rewrap module makes of them.
import cli
import io
import system
import ./choice { LineList }
import ./languages { Language }
import ./page { Page, TabWidth, Width }
import ./preview
import ./rewrap
import ./scanner

// A preview or a check changes no file, and any other run changes one only by replacing the whole
// of it.
claim never uses files except [files.read, io.update]

claim before io.update(_, _, _, _) {
  any cli.read<Options>(_, _, _, _, _) returned options {
    not options.preview and not options.check
  }
}

// Rewraps overlong prose in source comments, and saves the files in place. Tables, drawings and
// sample code keep their shape.
data Options {
  files: Files,
  preview: Bool,  // explain each classification and show the changes, but save nothing
  check: Bool,  // list what would be refilled and save nothing; exit with 3 if any
  lines: LineList?,  // only rewrap the paragraphs on these lines of one FILE, such as 7,12-30
  width: Width = 80,  // refill paragraphs that go past this column
  tab_width: TabWidth = 4,  // the columns between tab stops
  language: Language?,  // the files' language, if their names don't tell
}
  where not (check and preview), "--check can't be used with --preview",
    lines is none or files.size == 1, "--lines takes exactly one FILE"

type Files = List<cli.File> where it.size > 0

Options is cli.Cli {
  files as "FILE", preview as "-p --preview", width as "-w --width", language as "-l --language"
}

table Refusal      | message: Str {
  missing          | "no such file or folder"
  not_text         | "it isn't UTF-8 text"
  unknown_language | "can't tell its language, so name one with --language"
}

fn text_of(bytes: [u8]) -> Str { bytes.utf8() else fail Refusal.not_text }

fn rewrapped(file: cli.File, source: Str, options: Options) -> rewrap.Rewrapped {
  language =
    options.language else languages.detect(file.text(), source) else fail Refusal.unknown_language
  page = Page { width: options.width, tab_width: options.tab_width }
  rewrap.run(source, language, page, options.lines?.ranges)
}

fn preview_file(file: cli.File, options: Options) {
  bytes = io.read(file.path())
  source = text_of(bytes)
  report = preview.explain(file.text(), source, rewrapped(file, source, options).findings)
  if not report.is_empty() { Console.print(report.trim_suffix("\n")) }
}

// Returns whether it listed anything.
fn check_file(file: cli.File, options: Options) -> Bool {
  bytes = io.read(file.path())
  source = text_of(bytes)
  list = preview.list_refills(file.text(), source, rewrapped(file, source, options).findings)
  if not list.is_empty() { Console.print(list.trim_suffix("\n")) }
  not list.is_empty()
}

// If an editor saves the file meanwhile, the update starts again from what it saved.
fn rewrap_file(file: cli.File, options: Options) {
  var refilled = 0
  io.update(file.path(), contents => {
    source = text_of(contents else fail Refusal.missing)
    rewrap.Rewrapped { text, findings } = rewrapped(file, source, options)
    refilled = findings.count(finding => finding.is_refilled())
    copy text.bytes
  })

  if refilled > 0 {
    io.print_error("{file.text()}: refilled {refilled.with_noun("paragraph", "paragraphs")}")
  }
}

// How it went with one file, from best to worst. The worst gives the run its exit code.
table Status   | exit_code: u8 {
  fine         | 0
  needs_refill | 3
  failed       | 1
}

fn process(file: cli.File, options: Options) -> Status {
  // A preview or a check changes no file.
  claim if options.preview or options.check { io.update never called }
  claim never uses files except [files.read, io.update]

  if options.check {
    return if check_file(file, options) { :needs_refill } else { :fine }
  }

  if options.preview { preview_file(file, options) } else { rewrap_file(file, options) }
  :fine
}

// A file that can't be rewrapped doesn't stop the others.
fn main() -> u8 {
  options = cli.read<Options>("rewrap") catch e { return cli.report(e) }
  statuses = options.files.map(file => {
    process(file, options) catch e {
      problem = match e {
        Refusal(refusal) => "{file.text()}: {refusal.message}"
        scanner.Unclosed(unclosed) =>
          "{file.text()}:{unclosed.line_number}: a string or a comment starts here and never ends"
        rewrap.FailedAudit(_) =>
          "{file.text()}: left as it was, since a bug in rewrap would have damaged it"
        io.Error(error) => "{error.unquoted()}"
      }

      Log.line("rewrap: {system.unquoted_line(problem)}")
      Status.failed
    }
  })

  (statuses.max_by(status => Int(status)) else Status.fine).exit_code
}
