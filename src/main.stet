import cli
import io
import system
import ./book
import ./report

// Rewrites a book's notes so that each citation stands alone.
data Options {
  file: cli.FileOrDash?,  // the notes, in UTF-8 (default: standard input)
  json: Bool,             // print a line of JSON for each citation, in place of the notes
}

Options is cli.Cli { file as "FILE" }

fn main() -> u8 {
  options = cli.read<Options>("ibid") catch e { return cli.report(e) }
  input = io.reader_or_stdin(options.file?.path()).read_all() catch e {
    return io.report(2, "ibid: {e}")
  }

  text = input.utf8() else return io.report(2, "ibid: the notes aren't in UTF-8")
  resolved = book.read(text)
  output = if options.json { report.json_lines(resolved) } else { report.rewritten(resolved) }
  io.with_stdout(add => add(output)) catch e {
    return io.report(3, "ibid: the output is incomplete: {e}")
  }

  if report.warning(resolved) is some(warning) { Log.line("ibid: {system.unquoted_line(warning)}") }

  0
}
