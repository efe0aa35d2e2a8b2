// The report with --hide-confirmed.
import server/scenarios { CommandResult }
import ../main { refusal, run }
import ../stamps { asked, readings, rollover, stamp, zero }

with scenarios

const morning: [u8] = embed "../../sample/morning.txt"

const mostly_confirmed: Text = """
  alder oslo {asked("07:10")}
  alder lima {asked("07:10")}
  birch oslo {asked(rollover, early_ms: 15.625)}
  birch lima {asked(rollover, early_ms: 15.625)}
  cedar oslo {asked("07:10", offset_ms: 140.625)}
  cedar lima {asked("07:10", offset_ms: 140.625)}
  hazel oslo {asked("07:10", offset_ms: 93.75)}
  hazel lima {asked("07:10", offset_ms: 93.75)}
  mountain-ash oslo {asked("07:10", offset_ms: -100_000)}
  mountain-ash lima {asked("07:10", offset_ms: -100_000)}

  """

test "confirmed servers are hidden, right or wrong, and the columns fit the rest" {
  stdout = """
    Offsets are in ms, and up to 100 either way is allowed.

    Server     Old average  Old           Agreed offset  In  Out  Of  New        Finding
    birch   -2147483647999  rejected  -15.625 to 15.625   2    0   2  right      wrongly rejected
    hazel               93  accepted  78.125 to 109.375   0    0   2  undecided  accepted without proof

    birch: line 3, from oslo, has a timestamp of zero, which is read as the rollover but may mean unknown
    birch: line 4, from lima, has a timestamp of zero, which is read as the rollover but may mean unknown

    5 servers: 0 wrongly accepted, 1 wrongly rejected, 1 accepted without proof, 0 rejected without proof, 3 confirmed.
    3 confirmed servers are left out of the table.

    """
  expect run("--hide-confirmed", mostly_confirmed) == CommandResult { stdout }
}

test "the limit decides which servers are confirmed, and so hidden" {
  stdout = """
    Offsets are in ms, and up to 130 either way is allowed.

    Server     Old average  Old            Agreed offset  In  Out  Of  New        Finding
    birch   -2147483647999  rejected   -15.625 to 15.625   2    0   2  right      wrongly rejected
    cedar              140  rejected  125.000 to 156.250   0    0   2  undecided  rejected without proof

    birch: line 3, from oslo, has a timestamp of zero, which is read as the rollover but may mean unknown
    birch: line 4, from lima, has a timestamp of zero, which is read as the rollover but may mean unknown

    5 servers: 0 wrongly accepted, 1 wrongly rejected, 0 accepted without proof, 1 rejected without proof, 3 confirmed.
    3 confirmed servers are left out of the table.

    """
  expect run("--hide-confirmed --limit-ms 130 pool.txt", pool: mostly_confirmed)
    == CommandResult { stdout }
}

test "the table goes altogether if every server is hidden" {
  input = """
    alder oslo {asked("07:10")}
    alder lima {asked("07:10")}
    cedar oslo {asked("07:10", offset_ms: 1000)}
    cedar lima {asked("07:10", offset_ms: 1000)}

    """
  stdout = """
    Offsets are in ms, and up to 100 either way is allowed.

    2 servers: 0 wrongly accepted, 0 wrongly rejected, 0 accepted without proof, 0 rejected without proof, 2 confirmed.
    2 confirmed servers are left out of the table.

    """
  expect run("--hide-confirmed", input) == CommandResult { stdout }
}

test "hidden servers are counted even if there are none" {
  input = """
    hazel oslo {asked("07:10", offset_ms: 93.75)}
    hazel lima {asked("07:10", offset_ms: 93.75)}

    """
  stdout = """
    Offsets are in ms, and up to 100 either way is allowed.

    Server  Old average  Old           Agreed offset  In  Out  Of  New        Finding
    hazel            93  accepted  78.125 to 109.375   0    0   2  undecided  accepted without proof

    1 server: 0 wrongly accepted, 0 wrongly rejected, 1 accepted without proof, 0 rejected without proof, 0 confirmed.
    0 confirmed servers are left out of the table.

    """
  expect run("--hide-confirmed", input) == CommandResult { stdout }
}

test "with periods, a server is hidden only if all its rows are confirmed" {
  input = """
    alder oslo {asked("07:10")}
    alder lima {asked("07:10")}
    hazel oslo {asked("07:10")}
    hazel lima {asked("07:10")}
    alder oslo {asked("08:10", offset_ms: 1000)}
    alder lima {asked("08:10", offset_ms: 1000)}
    hazel oslo {asked("08:10", offset_ms: 93.75)}
    hazel lima {asked("08:10", offset_ms: 93.75)}
    alder oslo {asked("09:10")}
    alder lima {asked("09:10")}
    hazel oslo {asked("09:10", offset_ms: 140.625)}
    hazel lima {asked("09:10", offset_ms: 140.625)}

    """
  stdout = """
    Offsets are in ms, and up to 100 either way is allowed.
    Each period lasts 60 min, and times are UTC.

    Server  From              To                Old average  Old            Agreed offset  In  Out  Of  New        Finding
    hazel   2027-01-08 07:00  2027-01-08 08:00            0  accepted   -15.625 to 15.625   2    0   2  right      confirmed
    hazel   2027-01-08 08:00  2027-01-08 09:00           93  accepted   78.125 to 109.375   0    0   2  undecided  accepted without proof
    hazel   2027-01-08 09:00  2027-01-08 10:00          140  rejected  125.000 to 156.250   0    2   2  wrong      confirmed

    2 servers: 0 right when decided, 0 wrong when decided, 2 both, 0 never decided.
    6 periods: 0 wrongly accepted, 0 wrongly rejected, 1 accepted without proof, 0 rejected without proof, 5 confirmed.
    1 confirmed server is left out of the table.

    """
  expect run("--hide-confirmed --period-minutes 60", input) == CommandResult { stdout }
}

test "a hidden server's notes on straddling go with it" {
  input = """
    birch oslo {asked(rollover, early_ms: 15.625)}
    birch lima {asked(rollover, early_ms: 15.625)}
    cedar oslo {asked(rollover, offset_ms: 1000, early_ms: 15.625)}
    cedar lima {asked(rollover, offset_ms: 1000, early_ms: 15.625)}

    """
  stdout = """
    Offsets are in ms, and up to 100 either way is allowed.

    Server     Old average  Old           Agreed offset  In  Out  Of  New    Finding
    birch   -2147483647999  rejected  -15.625 to 15.625   2    0   2  right  wrongly rejected

    birch: line 1, from oslo, has a timestamp of zero, which is read as the rollover but may mean unknown
    birch: line 2, from lima, has a timestamp of zero, which is read as the rollover but may mean unknown

    2 servers: 0 wrongly accepted, 1 wrongly rejected, 0 accepted without proof, 0 rejected without proof, 1 confirmed.
    1 confirmed server is left out of the table.

    """
  expect run("--hide-confirmed", input) == CommandResult { stdout }
}

test "a hidden server's dissenter is still named" {
  stdout = """
    Offsets are in ms, and up to 100 either way is allowed.

    Server    Old average  Old             Agreed offset  In  Out  Of  New        Finding
    birch   -715827882665  rejected    -35.000 to 36.000   3    0   3  right      wrongly rejected
    cedar             100  accepted   100.649 to 100.900   0    3   3  wrong      wrongly accepted
    elm               143  rejected    -23.001 to 22.000   2    0   3  right      wrongly rejected
    hazel            -130  rejected  -205.001 to -60.000   0    1   3  undecided  rejected without proof

    alder: pune dissents, and places it at 221.999 to 282.000
    alder: line 7, from oslo, is set aside: the server held the request for longer than the round trip
    birch: line 10, from oslo, straddles the rollover

    5 servers: 1 wrongly accepted, 2 wrongly rejected, 0 accepted without proof, 1 rejected without proof, 1 confirmed.
    1 confirmed server is left out of the table.

    """
  expect run("--hide-confirmed pool.txt") == CommandResult { stdout }
}

test "a hidden server keeps its notes on impossible exchanges, zeros and dissenters" {
  // Each of cork's replies from alder arrives before its request was sent.
  input = """
    alder oslo {asked("07:10")}
    alder lima {asked("07:10")}
    alder cork {readings("07:10", [15.625, 0, 0, 0])}
    alder cork {readings("07:11", [15.625, 0, 0, 0])}
    birch oslo {stamp("07:10")} {zero} {zero} {stamp("07:10", 31.25)}
    cedar oslo {asked("07:10", offset_ms: 1000)}
    cedar oslo {asked("07:25", offset_ms: 2000)}
    elm oslo {asked("07:10")}
    elm lima {asked("07:10")}
    elm cork {asked("07:10", offset_ms: 62.5)}

    """
  stdout = """
    Offsets are in ms, and up to 100 either way is allowed.

    alder: line 3, from cork, is set aside: the reply arrived before the request was sent
    alder: line 4, from cork, is set aside: the reply arrived before the request was sent
    birch: line 5, from oslo, has a timestamp of zero, which is read as the rollover but may mean unknown
    elm: cork dissents, and places it at 46.875 to 78.125

    4 servers: 0 wrongly accepted, 0 wrongly rejected, 0 accepted without proof, 0 rejected without proof, 4 confirmed.
    4 confirmed servers are left out of the table.

    """
  expect run("--hide-confirmed", input) == CommandResult { stdout }
}

test "a period's dissenter is still named when the whole table is gone" {
  stdout = """
    Offsets are in ms, and up to 100 either way is allowed.
    Each period lasts 60 min, and times are UTC.

    alder: cork dissents in 1 of 4 periods, first at 2027-01-08 08:00

    1 server: 0 right when decided, 0 wrong when decided, 1 both, 0 never decided.
    4 periods: 0 wrongly accepted, 0 wrongly rejected, 0 accepted without proof, 0 rejected without proof, 4 confirmed.
    1 confirmed server is left out of the table.

    """
  expect run("--hide-confirmed --period-minutes 60", morning) == CommandResult { stdout }
}

test "with periods and hiding, notes on exchanges stay and the comments come last" {
  input = """
    alder oslo {asked("07:10")}
    alder lima {asked("07:10")}
    alder oslo {asked("07:25", offset_ms: 62.5)}
    alder lima {asked("07:25", offset_ms: 62.5)}
    alder cork {readings("07:10", [15.625, 0, 0, 0])}
    birch oslo {stamp("07:10")} {zero} {zero} {stamp("07:10", 31.25)}
    #alder pune {asked("07:10")}

    """
  stdout = """
    Offsets are in ms, and up to 100 either way is allowed.
    Each period lasts 60 min, and times are UTC.

    alder: line 5, from cork, is set aside: the reply arrived before the request was sent
    birch: line 6, from oslo, has a timestamp of zero, which is read as the rollover but may mean unknown

    2 servers: 1 right when decided, 1 wrong when decided, 0 both, 0 never decided.
    2 periods: 0 wrongly accepted, 0 wrongly rejected, 0 accepted without proof, 0 rejected without proof, 2 confirmed.
    2 confirmed servers are left out of the table.
    Comments that end in four timestamps are skipped: 1, first at line 7.

    """
  expect run("--hide-confirmed --period-minutes 60", input) == CommandResult { stdout }
}

test "hiding changes nothing for a malformed line, or a file with no exchanges" {
  input = """
    alder oslo {asked("07:10")}
    alder lima {asked("07:10")}
    alder cork {stamp("07:10")}

    """
  expect run("--hide-confirmed", input)
    == refusal(3, "expected a server, a monitor and four timestamps")
  expect run("--hide-confirmed", "# nothing yet\n")
    == CommandResult { stdout: "There are no exchanges.\n" }
}

test "--hide-confirmed is in the help, and takes no value" {
  expect run("--help").stdout.contains("--hide-confirmed    leave out servers ")
  ran = run("--hide-confirmed=1 pool.txt")
  expect ran.exit_code == 2 and ran.stdout == "" and ran.stderr.contains("--hide-confirmed")
}
