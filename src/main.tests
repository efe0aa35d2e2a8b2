// These tests run the real main, and the real C module, on a simulated machine. The ones here are
// about the command as a whole, and end_to_end/ has a file for each other subject.
import server/scenarios { CommandResult, run_command }
import ./model { Trips }

with scenarios

const sample: [u8] = embed "../sample/pool.txt"
const sample_report: [u8] = embed "../sample/report.txt"
const morning: [u8] = embed "../sample/morning.txt"

fn text_of(bytes: [u8]) -> Str { bytes.utf8() else panic("the samples are UTF-8") }

// Runs the command on a new machine, whose one file, pool.txt, holds `pool`.
pub fn run(arguments: Str, input: Str = "", pool: Str = text_of(sample)) -> CommandResult {
  var ran = CommandResult {}
  scenarios.run(main, autostart: false, files: [("pool.txt", pool)], () => {
    ran = run_command(arguments, input: input)
  })

  ran
}

pub fn refusal(line: Int, message: Str) -> CommandResult {
  CommandResult { exit_code: 1, stderr: "offset-check: line {line}: {message}\n" }
}

test "the sample's report, from a file or from standard input" {
  expected = CommandResult { stdout: text_of(sample_report) }
  expect run("pool.txt") == expected
  expect run("", text_of(sample).replace("\n", "\r\n")) == expected
}

test "the limit applies to both the old verdict and the new" {
  expect run("--limit-ms 300 pool.txt").stdout.ends_with(
    "0 wrongly accepted, 1 wrongly rejected, 0 accepted without proof, 0 rejected without proof, 4 confirmed.\n"
  )
  expect run("--limit-ms -1 pool.txt").exit_code == 2
  expect run("--limit-ms 1000000000001 pool.txt").exit_code == 2
}

test "a bad line or a missing file stops the run, with no report" {
  expect run("", "# saved\n\ntick oslo\n") == CommandResult {
    exit_code: 1,
    stderr: "offset-check: line 3: expected a server, a monitor and four timestamps\n",
  }

  expect run("x")
    == CommandResult { exit_code: 2, stderr: "offset-check: \"x\": no such file or folder\n" }
}

test "the command prints the model's report for a mixed file" (trips: Trips, limit: u8) {
  ran = run("--limit-ms {limit}", model.file_lines(trips).join("\n"))
  expect ran.exit_code == 0 and ran.stderr == ""
  expect model.unpadded_lines(ran.stdout) == model.report_lines(trips, limit)
}

const mostly_confirmed = """
  alder oslo eeeb0a48.00000000 eeeb0a48.04000000 eeeb0a48.04000000 eeeb0a48.08000000
  alder lima eeeb0a48.00000000 eeeb0a48.04000000 eeeb0a48.04000000 eeeb0a48.08000000
  birch oslo ffffffff.fc000000 00000000.00000000 00000000.00000000 00000000.04000000
  birch lima ffffffff.fc000000 00000000.00000000 00000000.00000000 00000000.04000000
  cedar oslo eeeb0a48.00000000 eeeb0a48.28000000 eeeb0a48.28000000 eeeb0a48.08000000
  cedar lima eeeb0a48.00000000 eeeb0a48.28000000 eeeb0a48.28000000 eeeb0a48.08000000
  hazel oslo eeeb0a48.00000000 eeeb0a48.1c000000 eeeb0a48.1c000000 eeeb0a48.08000000
  hazel lima eeeb0a48.00000000 eeeb0a48.1c000000 eeeb0a48.1c000000 eeeb0a48.08000000
  mountain-ash oslo eeeb0a48.00000000 eeeb09e4.04000000 eeeb09e4.04000000 eeeb0a48.08000000
  mountain-ash lima eeeb0a48.00000000 eeeb09e4.04000000 eeeb09e4.04000000 eeeb0a48.08000000

  """

test "confirmed servers are hidden, right or wrong, and the columns fit the rest" {
  stdout = """
    Offsets are in ms, and up to 100 either way is allowed.

    Server     Old average  Old           Agreed offset  In  Out  Of  New        Finding
    birch   -2147483647999  rejected  -15.625 to 15.625   2    0   2  right      wrongly rejected
    hazel               93  accepted  78.125 to 109.375   0    0   2  undecided  accepted without proof

    birch: line 3, from oslo, has a timestamp of zero, which is read as the rollover but may mean unknown
    birch: line 4, from lima, has a timestamp of zero, which is read as the rollover but may mean unknown

    5 servers: 0 wrongly accepted, 1 wrongly rejected, 1 accepted without proof, 0 rejected without proof, 3 confirmed.
    3 confirmed servers are left out of the table.

    """
  expect run("--hide-confirmed", mostly_confirmed) == CommandResult { stdout }
}

test "the limit decides which servers are confirmed, and so hidden" {
  stdout = """
    Offsets are in ms, and up to 130 either way is allowed.

    Server     Old average  Old            Agreed offset  In  Out  Of  New        Finding
    birch   -2147483647999  rejected   -15.625 to 15.625   2    0   2  right      wrongly rejected
    cedar              140  rejected  125.000 to 156.250   0    0   2  undecided  rejected without proof

    birch: line 3, from oslo, has a timestamp of zero, which is read as the rollover but may mean unknown
    birch: line 4, from lima, has a timestamp of zero, which is read as the rollover but may mean unknown

    5 servers: 0 wrongly accepted, 1 wrongly rejected, 0 accepted without proof, 1 rejected without proof, 3 confirmed.
    3 confirmed servers are left out of the table.

    """
  expect run("--hide-confirmed --limit-ms 130 pool.txt", pool: mostly_confirmed)
    == CommandResult { stdout }
}

test "the table goes altogether if every server is hidden" {
  input = """
    alder oslo eeeb0a48.00000000 eeeb0a48.04000000 eeeb0a48.04000000 eeeb0a48.08000000
    alder lima eeeb0a48.00000000 eeeb0a48.04000000 eeeb0a48.04000000 eeeb0a48.08000000
    cedar oslo eeeb0a48.00000000 eeeb0a49.04000000 eeeb0a49.04000000 eeeb0a48.08000000
    cedar lima eeeb0a48.00000000 eeeb0a49.04000000 eeeb0a49.04000000 eeeb0a48.08000000

    """
  stdout = """
    Offsets are in ms, and up to 100 either way is allowed.

    2 servers: 0 wrongly accepted, 0 wrongly rejected, 0 accepted without proof, 0 rejected without proof, 2 confirmed.
    2 confirmed servers are left out of the table.

    """
  expect run("--hide-confirmed", input) == CommandResult { stdout }
}

test "hidden servers are counted even if there are none" {
  input = """
    hazel oslo eeeb0a48.00000000 eeeb0a48.1c000000 eeeb0a48.1c000000 eeeb0a48.08000000
    hazel lima eeeb0a48.00000000 eeeb0a48.1c000000 eeeb0a48.1c000000 eeeb0a48.08000000

    """
  stdout = """
    Offsets are in ms, and up to 100 either way is allowed.

    Server  Old average  Old           Agreed offset  In  Out  Of  New        Finding
    hazel            93  accepted  78.125 to 109.375   0    0   2  undecided  accepted without proof

    1 server: 0 wrongly accepted, 0 wrongly rejected, 1 accepted without proof, 0 rejected without proof, 0 confirmed.
    0 confirmed servers are left out of the table.

    """
  expect run("--hide-confirmed", input) == CommandResult { stdout }
}

test "a hidden server's notes on straddling go with it" {
  input = """
    birch oslo ffffffff.fc000000 00000000.00000000 00000000.00000000 00000000.04000000
    birch lima ffffffff.fc000000 00000000.00000000 00000000.00000000 00000000.04000000
    cedar oslo ffffffff.fc000000 00000001.00000000 00000001.00000000 00000000.04000000
    cedar lima ffffffff.fc000000 00000001.00000000 00000001.00000000 00000000.04000000

    """
  stdout = """
    Offsets are in ms, and up to 100 either way is allowed.

    Server     Old average  Old           Agreed offset  In  Out  Of  New    Finding
    birch   -2147483647999  rejected  -15.625 to 15.625   2    0   2  right  wrongly rejected

    birch: line 1, from oslo, has a timestamp of zero, which is read as the rollover but may mean unknown
    birch: line 2, from lima, has a timestamp of zero, which is read as the rollover but may mean unknown

    2 servers: 0 wrongly accepted, 1 wrongly rejected, 0 accepted without proof, 0 rejected without proof, 1 confirmed.
    1 confirmed server is left out of the table.

    """
  expect run("--hide-confirmed", input) == CommandResult { stdout }
}

test "with periods, a server is hidden only if all its rows are confirmed" {
  input = """
    alder oslo eeeb0a48.00000000 eeeb0a48.04000000 eeeb0a48.04000000 eeeb0a48.08000000
    alder lima eeeb0a48.00000000 eeeb0a48.04000000 eeeb0a48.04000000 eeeb0a48.08000000
    hazel oslo eeeb0a48.00000000 eeeb0a48.04000000 eeeb0a48.04000000 eeeb0a48.08000000
    hazel lima eeeb0a48.00000000 eeeb0a48.04000000 eeeb0a48.04000000 eeeb0a48.08000000
    alder oslo eeeb1858.00000000 eeeb1859.04000000 eeeb1859.04000000 eeeb1858.08000000
    alder lima eeeb1858.00000000 eeeb1859.04000000 eeeb1859.04000000 eeeb1858.08000000
    hazel oslo eeeb1858.00000000 eeeb1858.1c000000 eeeb1858.1c000000 eeeb1858.08000000
    hazel lima eeeb1858.00000000 eeeb1858.1c000000 eeeb1858.1c000000 eeeb1858.08000000
    alder oslo eeeb2668.00000000 eeeb2668.04000000 eeeb2668.04000000 eeeb2668.08000000
    alder lima eeeb2668.00000000 eeeb2668.04000000 eeeb2668.04000000 eeeb2668.08000000
    hazel oslo eeeb2668.00000000 eeeb2668.28000000 eeeb2668.28000000 eeeb2668.08000000
    hazel lima eeeb2668.00000000 eeeb2668.28000000 eeeb2668.28000000 eeeb2668.08000000

    """
  stdout = """
    Offsets are in ms, and up to 100 either way is allowed.
    Each period lasts 60 min, and times are UTC.

    Server  From              To                Old average  Old            Agreed offset  In  Out  Of  New        Finding
    hazel   2027-01-08 07:00  2027-01-08 08:00            0  accepted   -15.625 to 15.625   2    0   2  right      confirmed
    hazel   2027-01-08 08:00  2027-01-08 09:00           93  accepted   78.125 to 109.375   0    0   2  undecided  accepted without proof
    hazel   2027-01-08 09:00  2027-01-08 10:00          140  rejected  125.000 to 156.250   0    2   2  wrong      confirmed

    2 servers: 0 right when decided, 0 wrong when decided, 2 both, 0 never decided.
    6 periods: 0 wrongly accepted, 0 wrongly rejected, 1 accepted without proof, 0 rejected without proof, 5 confirmed.
    1 confirmed server is left out of the table.

    """
  expect run("--hide-confirmed --period-minutes 60", input) == CommandResult { stdout }
}

test "hiding changes nothing for a malformed line, or a file with no exchanges" {
  input = """
    alder oslo eeeb0a48.00000000 eeeb0a48.04000000 eeeb0a48.04000000 eeeb0a48.08000000
    alder lima eeeb0a48.00000000 eeeb0a48.04000000 eeeb0a48.04000000 eeeb0a48.08000000
    alder cork eeeb0a48.00000000

    """
  expect run("--hide-confirmed", input)
    == refusal(3, "expected a server, a monitor and four timestamps")
  expect run("--hide-confirmed", "# nothing yet\n")
    == CommandResult { stdout: "There are no exchanges.\n" }
}

test "--hide-confirmed is in the help, and takes no value" {
  expect run("--help").stdout.contains("--hide-confirmed    leave out servers ")
  ran = run("--hide-confirmed=1 pool.txt")
  expect ran.exit_code == 2 and ran.stdout == "" and ran.stderr.contains("--hide-confirmed")
}

test "a hidden server's dissenter is still named" {
  stdout = """
    Offsets are in ms, and up to 100 either way is allowed.

    Server    Old average  Old             Agreed offset  In  Out  Of  New        Finding
    birch   -715827882665  rejected    -35.000 to 36.000   3    0   3  right      wrongly rejected
    cedar             100  accepted   100.649 to 100.900   0    3   3  wrong      wrongly accepted
    elm               143  rejected    -23.001 to 22.000   2    0   3  right      wrongly rejected
    hazel            -130  rejected  -205.001 to -60.000   0    1   3  undecided  rejected without proof

    alder: pune dissents, and places it at 221.999 to 282.000
    alder: line 7, from oslo, is set aside: the server held the request for longer than the round trip
    birch: line 10, from oslo, straddles the rollover

    5 servers: 1 wrongly accepted, 2 wrongly rejected, 0 accepted without proof, 1 rejected without proof, 1 confirmed.
    1 confirmed server is left out of the table.

    """
  expect run("--hide-confirmed pool.txt") == CommandResult { stdout }
}

test "a period's dissenter is still named when the whole table is gone" {
  stdout = """
    Offsets are in ms, and up to 100 either way is allowed.
    Each period lasts 60 min, and times are UTC.

    alder: cork dissents in 1 of 4 periods, first at 2027-01-08 08:00

    1 server: 0 right when decided, 0 wrong when decided, 1 both, 0 never decided.
    4 periods: 0 wrongly accepted, 0 wrongly rejected, 0 accepted without proof, 0 rejected without proof, 4 confirmed.
    1 confirmed server is left out of the table.

    """
  expect run("--hide-confirmed --period-minutes 60", text_of(morning)) == CommandResult { stdout }
}

test "a hidden server keeps its notes on impossible exchanges, zeros and dissenters" {
  input = """
    alder oslo eeeb0a48.00000000 eeeb0a48.04000000 eeeb0a48.04000000 eeeb0a48.08000000
    alder lima eeeb0a48.00000000 eeeb0a48.04000000 eeeb0a48.04000000 eeeb0a48.08000000
    alder cork eeeb0a48.04000000 eeeb0a48.00000000 eeeb0a48.00000000 eeeb0a48.00000000
    alder cork eeeb0a84.04000000 eeeb0a84.00000000 eeeb0a84.00000000 eeeb0a84.00000000
    birch oslo eeeb0a48.00000000 00000000.00000000 00000000.00000000 eeeb0a48.08000000
    cedar oslo eeeb0a48.00000000 eeeb0a49.04000000 eeeb0a49.04000000 eeeb0a48.08000000
    cedar oslo eeeb0dcc.00000000 eeeb0dce.04000000 eeeb0dce.04000000 eeeb0dcc.08000000
    elm oslo eeeb0a48.00000000 eeeb0a48.04000000 eeeb0a48.04000000 eeeb0a48.08000000
    elm lima eeeb0a48.00000000 eeeb0a48.04000000 eeeb0a48.04000000 eeeb0a48.08000000
    elm cork eeeb0a48.00000000 eeeb0a48.14000000 eeeb0a48.14000000 eeeb0a48.08000000

    """
  stdout = """
    Offsets are in ms, and up to 100 either way is allowed.

    alder: line 3, from cork, is set aside: the reply arrived before the request was sent
    alder: line 4, from cork, is set aside: the reply arrived before the request was sent
    birch: line 5, from oslo, has a timestamp of zero, which is read as the rollover but may mean unknown
    elm: cork dissents, and places it at 46.875 to 78.125

    4 servers: 0 wrongly accepted, 0 wrongly rejected, 0 accepted without proof, 0 rejected without proof, 4 confirmed.
    4 confirmed servers are left out of the table.

    """
  expect run("--hide-confirmed", input) == CommandResult { stdout }
}

test "with periods and hiding, notes on exchanges stay and the comments come last" {
  input = """
    alder oslo eeeb0a48.00000000 eeeb0a48.04000000 eeeb0a48.04000000 eeeb0a48.08000000
    alder lima eeeb0a48.00000000 eeeb0a48.04000000 eeeb0a48.04000000 eeeb0a48.08000000
    alder oslo eeeb0dcc.00000000 eeeb0dcc.14000000 eeeb0dcc.14000000 eeeb0dcc.08000000
    alder lima eeeb0dcc.00000000 eeeb0dcc.14000000 eeeb0dcc.14000000 eeeb0dcc.08000000
    alder cork eeeb0a48.04000000 eeeb0a48.00000000 eeeb0a48.00000000 eeeb0a48.00000000
    birch oslo eeeb0a48.00000000 00000000.00000000 00000000.00000000 eeeb0a48.08000000
    #alder pune eeeb0a48.00000000 eeeb0a48.04000000 eeeb0a48.04000000 eeeb0a48.08000000

    """
  stdout = """
    Offsets are in ms, and up to 100 either way is allowed.
    Each period lasts 60 min, and times are UTC.

    alder: line 5, from cork, is set aside: the reply arrived before the request was sent
    birch: line 6, from oslo, has a timestamp of zero, which is read as the rollover but may mean unknown

    2 servers: 1 right when decided, 1 wrong when decided, 0 both, 0 never decided.
    2 periods: 0 wrongly accepted, 0 wrongly rejected, 0 accepted without proof, 0 rejected without proof, 2 confirmed.
    2 confirmed servers are left out of the table.
    Comments that end in four timestamps are skipped: 1, first at line 7.

    """
  expect run("--hide-confirmed --period-minutes 60", input) == CommandResult { stdout }
}
