import cli
import io
import system
import ./bibliography { Bibliography }
import ./book
import ./report

// Rewrites a book's notes so that each citation stands alone.
data Options {
  file: cli.FileOrDash?,    // the notes, in UTF-8 (default: standard input)
  json: Bool,               // print a line of JSON for each citation, in place of the notes
  bibliography: cli.File?,  // the book's works and abbreviations, one on each line
}

Options is cli.Cli { file as "FILE", bibliography as "--bibliography FILE" }

fn main() -> u8 {
  options = cli.read<Options>("ibid") catch e { return cli.report(e) }
  given = read_bibliography(options.bibliography) catch e {
    match e {
      io.Error(reason) => Log.line("ibid: {reason}")
      bibliography.BadLines(bad) => for line in bad.lines {
        Log.line("ibid: line {line.number} of the bibliography {line.problem.message}")
      }
    }

    return 2
  }

  input = io.reader_or_stdin(options.file?.path()).read_all() catch e {
    return io.report(2, "ibid: {e}")
  }

  text = input.utf8() else return io.report(2, "ibid: the notes aren't in UTF-8")
  resolved = book.read(text, given)
  output = if options.json { report.json_lines(resolved) } else { report.rewritten(resolved) }
  io.with_stdout(add => add(output)) catch e {
    return io.report(3, "ibid: the output is incomplete: {e}")
  }

  if report.warning(resolved) is some(warning) { Log.line("ibid: {system.unquoted_line(warning)}") }

  0
}

fn read_bibliography(file: cli.File?) -> Bibliography {
  named = file else return Bibliography()
  bibliography.read(io.read_text(named.path()))
}
