// offset-check [--limit-ms N] [--period-minutes N] [--hide-confirmed] [FILE]
must only panic explicitly

import cli
import io
import ./archive { Archive }
import ./periods { Minutes }
import ./ranges { Limit }
import ./report

// Shows which time servers the pool's old averaging wrongly accepted or rejected. Each line of
// FILE, or of standard input, has a server, a monitor and four timestamps such as
// eeeb0000.80000000.
data Options {
  file: cli.File?,
  limit: Limit = 100,    // allow a clock to be off by N milliseconds either way
  period: Minutes?,      // judge each period of N minutes by itself
  hide_confirmed: Bool,  // leave out servers whose rows are all confirmed, but name dissenters
}

Options is cli.Cli {
  file as "FILE",
  limit as "--limit-ms N",
  period as "--period-minutes N",
  hide_confirmed as "--hide-confirmed"
}

fn main() -> u8 {
  // There's no report on part of a file, since a line that's left out could change a majority.
  claim before io.write_stdout(_) {
    io.Reader.each_line returned _ and Archive.add_line never failed
  }

  options = cli.read<Options>("offset-check") catch e { return cli.report(e) }
  var saved = Archive.new(), line = 0
  io.reader_or_stdin(options.file?.path()).each_line(text => {
    line += 1
    saved.add_line(line, text)
  }) catch e {
    return match e {
      archive.Problem(problem) => io.report(1, "offset-check: line {line}: {problem.message}")
      io.Error(reason) => io.report(2, "offset-check: {reason}")
    }
  }

  output = report.report(saved, options.limit, options.period, options.hide_confirmed)
  io.write_stdout(output) catch e {
    return io.report(3, "offset-check: the output is incomplete: {e}")
  }

  0
}
