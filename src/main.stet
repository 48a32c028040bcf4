// abbrev [--known TERMS] [--known-file LIST] [FILE]
//
// Checks the abbreviations in a Markdown manuscript, and prints a line for each finding.
import cli
import io
import printf
import system
import ./blocks
import ./findings { Finding }
import ./known
import ./report
import ./sections

// Reports abbreviations that are used before they're defined, defined in conflicting ways, or never
// used again. Exits with 1 if it finds any.
data Options {
  file: cli.FileOrDash?,        // the Markdown manuscript, or else standard input
  known: List<Text>,            // terms that need no definition, separated by commas
  known_files: List<cli.File>,  // a file that lists such terms
}

Options is cli.Cli {
  file as "FILE", known as "-k --known TERMS", known_files as "--known-file LIST"
}

// The ways that a run can fail. Each one holds the message for the user.
type Failure = read_failed(Text) | write_failed(Text)

fn name_of(file: cli.File?) -> Text {
  if file is some(named) { printf.replace_control_chars(named.text()) } else { "stdin" }
}

// Returns the text with LF at the end of each line, and no byte-order mark.
fn read_text(file: cli.File?) -> Text {
  bytes = io.reader_or_stdin(file?.path()).read_all() catch e { fail Failure.read_failed("{e}") }
  text = bytes.utf8() else fail Failure.read_failed("{name_of(file)} isn't UTF-8 text")
  text.trim_prefix("\u{feff}").replace("\r\n", "\n").replace("\r", "\n")
}

spec fn listing(name: Text, found: [Finding]) -> [u8] {
  found.flat_map(finding => "{name}:{report.describe(finding)}\n".bytes)
}

fn print_report(name: Text, found: [Finding]) fails io.Error {
  claim if succeeds { io.printed() == listing(name, found) }

  io.with_stdout(add => for finding in found { add("{name}:{report.describe(finding)}\n") })
}

// Returns how many findings it printed.
fn run(options: Options) -> Size {
  // Every finding is printed, once and in order, and nothing else is.
  claim if succeeds {
    any report.on(_, _) returned found {
      result == found.size and io.printed() == listing(name_of(options.file?.file()), found)
    }
  }

  file = options.file?.file()
  name = name_of(file)
  lists = options.known + options.known_files.map(list => read_text(list))
  document = blocks.read(read_text(file))
  if document.unclosed_line is some(line) {
    io.print_error(
      "{name}:{line}: warning: this is never closed, so what follows it may not be checked"
    )
  }

  manuscript = sections.split(document.blocks)
  if manuscript.is_abstract_missing {
    advice = `mark one with a heading "## Abstract", or begin its paragraph with "Abstract:"`
    io.print_error("{name}: warning: no abstract found; {advice}")
  }

  known_names = lists.flat_map(list => known.in_list(list)) + known.in_document(document.blocks)
  found = report.on(manuscript, known_names)
  print_report(name, found) catch e {
    fail Failure.write_failed("the report is incomplete: {e.text()}")
  }

  found.size
}

// Prints the message on standard error, with any control characters escaped, and returns the code.
fn report_error(exit_code: u8, message: Str) -> u8 {
  io.report(exit_code, "abbrev: {system.unquoted_line(message)}")
}

fn main() -> u8 {
  // The exit code says whether anything was found, and a run that failed never passes for either.
  claim every run(_) returned count {
    result == if count == 0 { 0 } else { 1 }
  }

  claim if run failed :read_failed(_) { result == 2 }
  claim if run failed :write_failed(_) { result == 3 }
  claim cli.read<Options> failed _ or run.calls.size == 1
  claim never uses Stdout except [print_report, cli.read, cli.report]

  options = cli.read<Options>("abbrev") catch e { return cli.report(e) }
  finding_count = run(options) catch failure {
    return match failure {
      :read_failed(message) => report_error(2, message)
      :write_failed(message) => report_error(3, message)
    }
  }

  if finding_count == 0 { 0 } else { 1 }
}
