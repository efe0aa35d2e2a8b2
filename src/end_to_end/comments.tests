// Comments and line ends, neither of which may lose an exchange without a word.
import server/scenarios { CommandResult }
import ../main { refusal, run }
import ../stamps { exact, fast }

with scenarios

test "a comment can't hide the exchanges of a file whose lines end in CR" {
  expect run("", "# oslo's log\ralder oslo {exact}\r")
    == refusal(1, "a comment goes on after a CR, but lines have to end with LF or CR LF")
}

test "a comment may have a CR that only white space follows" {
  input = "# one\r\n# two\r \r\nalder oslo {exact}\r\n# end\r"
  stdout = """
    Offsets are in ms, and up to 100 either way is allowed.

    Server  Old average  Old           Agreed offset  In  Out  Of  New    Finding
    alder             0  accepted  -15.625 to 15.625   1    0   1  right  confirmed

    1 server: 0 wrongly accepted, 0 wrongly rejected, 0 accepted without proof, 0 rejected without proof, 1 confirmed.

    """
  expect run("", input) == CommandResult { stdout }
}

test "the last line counts the comments that end in four timestamps" {
  input = """
    alder oslo {exact}
    # end of oslo's logalder lima {fast}
    alder cork {fast}
    # alder pune {exact} was a test
    # alder kobe {exact} \r

    """
  stdout = """
    Offsets are in ms, and up to 100 either way is allowed.

    Server  Old average  Old       Agreed offset  In  Out  Of  New        Finding
    alder           249  rejected           none   1    1   2  undecided  rejected without proof

    1 server: 0 wrongly accepted, 0 wrongly rejected, 0 accepted without proof, 1 rejected without proof, 0 confirmed.
    Comments that end in four timestamps are skipped: 2, first at line 2.

    """
  expect run("", input) == CommandResult { stdout }
}

test "such a comment is counted even if there are no exchanges" {
  input = """
    # nothing yetalder oslo {exact}

    """
  stdout = """
    There are no exchanges.
    Comments that end in four timestamps are skipped: 1, first at line 1.

    """
  expect run("", input) == CommandResult { stdout }
}

type Content = blank | comment | exchange

table Ending | written: Str {
  lf         | "\n"
  cr_lf      | "\r\n"
  cr         | "\r"
}

data Line { is_indented: Bool, content: Content, ending: Ending }
type Lines = List<Line> where it.size <= 8

// The text of a log, and its servers. Each exchange has one of its own, which starts with `prefix`.
fn log_of(lines: [Line], prefix: Str) -> (Text, List<Text>) {
  var input = "", servers = List<Text>()
  for i, line in lines {
    if line.is_indented { input.add(" \t") }
    match line.content {
      :blank => {}
      :comment => input.add("# saved")
      :exchange => {
        input.add("{prefix}{i} oslo {exact}")
        servers.push("{prefix}{i}")
      }
    }

    input.add(line.ending.written)
  }

  (input, servers)
}

test "however its lines end, a file is refused or each exchange is reported" (lines: Lines) {
  (input, servers) = log_of(lines, "server")
  ran = run("", input)
  if ran.exit_code == 0 {
    expect servers.all(server => ran.stdout.contains("\n{server} "))
  } else {
    expect lines.any(line => line.ending == :cr)
    expect ran.exit_code == 1 and ran.stdout == "" and ran.stderr.starts_with("offset-check: line ")
  }
}

test "joining a log to a comment with no line end loses no exchange without a word" (
  first: Lines,
  second: Lines,
) {
  (head, early) = log_of(first, "early")
  (tail, late) = log_of(second, "late")
  ran = run("", "{head}# the end{tail}")
  if ran.exit_code == 0 {
    lost = (early + late).count(server => not ran.stdout.contains("\n{server} "))
    word = "skipped: {lost}, first at line {head.count("\n") + 1}.\n"
    expect if lost == 0 { not ran.stdout.contains("skipped") } else { ran.stdout.ends_with(word) }
  } else {
    expect (first + second).any(line => line.ending == :cr)
    expect ran.exit_code == 1 and ran.stdout == ""
  }
}
