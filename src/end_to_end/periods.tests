// The report with --period-minutes.
import server/scenarios { CommandResult }
import ../main { refusal, run }
import ../stamps { asked, exact, rollover, tick }

with scenarios

test "periods show when a clock went wrong" {
  input = """
    alder oslo {asked("07:10")}
    alder lima {asked("07:30")}
    alder cork {asked("07:50")}
    alder oslo {asked("08:10", offset_ms: 15.625)}
    alder lima {asked("08:30", offset_ms: 15.625)}
    alder cork {asked("08:50", offset_ms: 15.625)}
    alder oslo {asked("09:10", offset_ms: 1000)}
    alder lima {asked("09:30", offset_ms: 1000)}
    alder cork {asked("09:50", offset_ms: 1000)}
    alder oslo {asked("10:10")}
    alder lima {asked("10:30")}
    alder cork {asked("10:50")}

    """
  stdout = """
    Offsets are in ms, and up to 100 either way is allowed.
    Each period lasts 60 min, and times are UTC.

    Server  From              To                Old average  Old             Agreed offset  In  Out  Of  New    Finding
    alder   2027-01-08 07:00  2027-01-08 09:00           15  accepted    -15.625 to 31.250   3    0   3  right  confirmed
    alder   2027-01-08 09:00  2027-01-08 10:00          999  rejected  984.375 to 1015.625   0    3   3  wrong  confirmed
    alder   2027-01-08 10:00  2027-01-08 11:00            0  accepted    -15.625 to 15.625   3    0   3  right  confirmed

    1 server: 0 right when decided, 0 wrong when decided, 1 both, 0 never decided.
    4 periods: 0 wrongly accepted, 0 wrongly rejected, 0 accepted without proof, 0 rejected without proof, 4 confirmed.

    """
  expect run("--period-minutes 60", input) == CommandResult { stdout }
}

test "a row sums up its periods" {
  input = """
    alder oslo {asked("09:10", offset_ms: 500)}
    alder lima {asked("09:20", offset_ms: 500)}
    alder oslo {asked("08:10", offset_ms: -500)}
    alder lima {asked("08:20", offset_ms: -500)}
    alder oslo {asked("07:10", offset_ms: 375)}
    alder lima {asked("07:20", offset_ms: 375)}
    alder cork {asked("07:30", offset_ms: 375)}
    birch oslo {asked("07:10")}
    birch lima {asked("07:20")}
    birch oslo {asked("08:10", offset_ms: -125)}
    birch lima {asked("08:20", offset_ms: 187.5)}
    cedar oslo {asked("07:10")}
    cedar oslo {asked("08:10")}
    cedar oslo {asked("08:20", offset_ms: 1015.625, held_ms: 62.5)}

    """
  stdout = """
    Offsets are in ms, and up to 300 either way is allowed.
    Each period lasts 60 min, and times are UTC.

    Server  From              To                Old average  Old             Agreed offset  In  Out  Of  New    Finding
    alder   2027-01-08 07:00  2027-01-08 10:00         -500  rejected  -515.625 to 515.625   0    2   3  wrong  confirmed
    birch   2027-01-08 07:00  2027-01-08 09:00           31  accepted                 none   2    0   2  right  confirmed
    cedar   2027-01-08 07:00  2027-01-08 08:00            0  accepted    -15.625 to 15.625   1    0   1  right  confirmed
    cedar   2027-01-08 08:00  2027-01-08 09:00          507  rejected    -15.625 to 15.625   1    0   1  right  wrongly rejected

    cedar: line 14, from oslo, is set aside: the server held the request for longer than the round trip

    3 servers: 2 right when decided, 1 wrong when decided, 0 both, 0 never decided.
    7 periods: 0 wrongly accepted, 1 wrongly rejected, 0 accepted without proof, 0 rejected without proof, 6 confirmed.

    """
  expect run("--period-minutes 60 --limit-ms 300", input) == CommandResult { stdout }
}

test "absent monitors count in Of, and an empty period ends a row" {
  input = """
    birch oslo {asked("09:05", offset_ms: 1000)}
    birch lima {asked("09:06", offset_ms: 1000)}
    alder oslo {asked("07:10")}
    alder lima {asked("07:20")}
    alder cork {asked("08:10", offset_ms: 1000)}
    alder oslo {asked("09:10")}
    alder cork {asked("09:20")}
    alder lima {asked("11:10")}
    alder cork {asked("11:20")}
    cedar oslo {asked("07:10")}
    cedar pune {asked("08:10")}

    """
  stdout = """
    Offsets are in ms, and up to 100 either way is allowed.
    Each period lasts 60 min, and times are UTC.

    Server  From              To                Old average  Old             Agreed offset  In  Out  Of  New        Finding
    alder   2027-01-08 07:00  2027-01-08 08:00            0  accepted    -15.625 to 15.625   2    0   3  right      confirmed
    alder   2027-01-08 08:00  2027-01-08 09:00          999  rejected                 none   0    1   3  undecided  rejected without proof
    alder   2027-01-08 09:00  2027-01-08 10:00            0  accepted    -15.625 to 15.625   2    0   3  right      confirmed
    alder   2027-01-08 11:00  2027-01-08 12:00            0  accepted    -15.625 to 15.625   2    0   3  right      confirmed
    birch   2027-01-08 09:00  2027-01-08 10:00          999  rejected  984.375 to 1015.625   0    2   2  wrong      confirmed
    cedar   2027-01-08 07:00  2027-01-08 09:00            0  accepted                 none   1    0   2  undecided  accepted without proof

    3 servers: 1 right when decided, 1 wrong when decided, 0 both, 1 never decided.
    7 periods: 0 wrongly accepted, 0 wrongly rejected, 2 accepted without proof, 1 rejected without proof, 4 confirmed.

    """
  expect run("--period-minutes 60 pool.txt", pool: input) == CommandResult { stdout }
}

test "a dissenter has one note, which counts its periods" {
  input = """
    alder oslo {asked("10:10")}
    alder lima {asked("10:20")}
    alder oslo {asked("09:10")}
    alder lima {asked("09:20")}
    alder oslo {asked("08:10")}
    alder lima {asked("08:20")}
    alder oslo {asked("07:10")}
    alder lima {asked("07:20")}
    alder cork {asked("09:30", offset_ms: 1000)}
    alder cork {asked("08:30")}
    alder cork {asked("08:40", offset_ms: 1000)}
    alder cork {asked("07:30", offset_ms: 15.625, held_ms: 62.5)}

    """
  stdout = """
    Offsets are in ms, and up to 100 either way is allowed.
    Each period lasts 60 min, and times are UTC.

    Server  From              To                Old average  Old           Agreed offset  In  Out  Of  New    Finding
    alder   2027-01-08 07:00  2027-01-08 08:00            5  accepted  -15.625 to 15.625   2    0   3  right  confirmed
    alder   2027-01-08 08:00  2027-01-08 10:00          333  rejected  -15.625 to 15.625   2    0   3  right  wrongly rejected
    alder   2027-01-08 10:00  2027-01-08 11:00            0  accepted  -15.625 to 15.625   2    0   3  right  confirmed

    alder: cork dissents in 2 of 3 periods, first at 2027-01-08 08:00
    alder: line 12, from cork, is set aside: the server held the request for longer than the round trip

    1 server: 1 right when decided, 0 wrong when decided, 0 both, 0 never decided.
    4 periods: 0 wrongly accepted, 2 wrongly rejected, 0 accepted without proof, 0 rejected without proof, 2 confirmed.

    """
  expect run("--period-minutes 60", input) == CommandResult { stdout }
}

test "the first timestamp picks the period, to the tick" {
  input = """
    alder oslo {asked("07:15", offset_ms: 1000)}
    alder oslo {asked("07:15", early_ms: tick)}
    alder oslo {asked("07:00")}
    alder oslo {asked("07:30", offset_ms: -7_200_000)}

    """
  stdout = """
    Offsets are in ms, and up to 100 either way is allowed.
    Each period lasts 15 min, and times are UTC.

    Server  From              To                Old average  Old                  Agreed offset  In  Out  Of  New    Finding
    alder   2027-01-08 07:00  2027-01-08 07:15            0  accepted         -15.625 to 15.625   1    0   1  right  confirmed
    alder   2027-01-08 07:15  2027-01-08 07:45     -7200000  rejected  -7200015.625 to 1015.625   0    1   1  wrong  confirmed

    1 server: 0 right when decided, 0 wrong when decided, 1 both, 0 never decided.
    3 periods: 0 wrongly accepted, 0 wrongly rejected, 0 accepted without proof, 0 rejected without proof, 3 confirmed.

    """
  expect run("--period-minutes 15", input) == CommandResult { stdout }
}

test "periods run straight across the rollover" {
  input = """
    alder oslo {asked("2036-02-07 06:29:10")}
    alder oslo {asked(rollover, early_ms: 7.8125)}
    alder oslo {asked(rollover)}
    alder oslo {asked("2036-02-07 06:27:30")}
    alder oslo {asked("2036-02-07 06:30", offset_ms: 15.625, held_ms: 62.5)}

    """
  stdout = """
    Offsets are in ms, and up to 100 either way is allowed.
    Each period lasts 1 min, and times are UTC.

    Server  From              To                   Old average  Old           Agreed offset  In  Out  Of  New        Finding
    alder   2036-02-07 06:27  2036-02-07 06:28               0  accepted  -15.625 to 15.625   1    0   1  right      confirmed
    alder   2036-02-07 06:28  2036-02-07 06:29  -1073741824000  rejected  -15.625 to 15.625   1    0   1  right      wrongly rejected
    alder   2036-02-07 06:29  2036-02-07 06:30               0  accepted  -15.625 to 15.625   1    0   1  right      confirmed
    alder   2036-02-07 06:30  2036-02-07 06:31              15  accepted               none   0    0   1  undecided  accepted without proof

    alder: line 2, from oslo, straddles the rollover
    alder: line 3, from oslo, has a timestamp of zero, which is read as the rollover but may mean unknown
    alder: line 5, from oslo, is set aside: the server held the request for longer than the round trip

    1 server: 1 right when decided, 0 wrong when decided, 0 both, 0 never decided.
    4 periods: 0 wrongly accepted, 1 wrongly rejected, 1 accepted without proof, 0 rejected without proof, 2 confirmed.

    """
  expect run("--period-minutes 1", input) == CommandResult { stdout }
}

test "periods are counted from 1900, and run from 1968 to 2104" {
  input = """
    alder oslo {asked("2104-02-26 09:42:24", round_trip_ms: 0, early_ms: 62.5)}
    alder oslo {asked("1968-01-20 03:14:08", round_trip_ms: 0)}
    alder oslo {asked("2028-02-29 23:59:59")}
    alder oslo {asked("2100-02-28 23:59:59")}

    """
  stdout = """
    Offsets are in ms, and up to 100 either way is allowed.
    Each period lasts 7 min, and times are UTC.

    Server  From              To                Old average  Old           Agreed offset  In  Out  Of  New    Finding
    alder   1968-01-20 03:12  1968-01-20 03:19            0  accepted     0.000 to 0.000   1    0   1  right  confirmed
    alder   2028-02-29 23:57  2028-03-01 00:04            0  accepted  -15.625 to 15.625   1    0   1  right  confirmed
    alder   2100-02-28 23:53  2100-03-01 00:00            0  accepted  -15.625 to 15.625   1    0   1  right  confirmed
    alder   2104-02-26 09:36  2104-02-26 09:43            0  accepted     0.000 to 0.000   1    0   1  right  confirmed

    1 server: 1 right when decided, 0 wrong when decided, 0 both, 0 never decided.
    4 periods: 0 wrongly accepted, 0 wrongly rejected, 0 accepted without proof, 0 rejected without proof, 4 confirmed.

    """
  expect run("--period-minutes 7", input) == CommandResult { stdout }
}

test "a period lasts from 1 to 44640 minutes" {
  for bad in ["0", "-1", "44641", "1.5", "1h", "99999999999999999999", ""] {
    ran = run("--period-minutes {bad}", "alder oslo {exact}\n")
    expect ran.exit_code == 2 and ran.stdout == "" and ran.stderr.contains("--period-minutes")
  }

  expect run("--period-minutes 44640 pool.txt").stdout
    .contains("\nEach period lasts 44640 min, and times are UTC.\n")
}

test "periods change nothing for a malformed line, or a file with no exchanges" {
  expect run("--period-minutes 60", "alder oslo {exact}\nalder\n")
    == refusal(2, "expected a server, a monitor and four timestamps")
  expect run("--period-minutes 60", "# nothing yet\n")
    == CommandResult { stdout: "There are no exchanges.\n" }
}

test "the longest period works with the widest limit" {
  input = "alder oslo {asked("07:10", offset_ms: 86_400_000)}\n"
  stdout = """
    Offsets are in ms, and up to 1000000000000 either way is allowed.
    Each period lasts 44640 min, and times are UTC.

    Server  From              To                Old average  Old                      Agreed offset  In  Out  Of  New    Finding
    alder   2026-12-22 00:00  2027-01-22 00:00     86399999  accepted  86399984.375 to 86400015.625   1    0   1  right  confirmed

    1 server: 1 right when decided, 0 wrong when decided, 0 both, 0 never decided.
    1 period: 0 wrongly accepted, 0 wrongly rejected, 0 accepted without proof, 0 rejected without proof, 1 confirmed.

    """
  expect run("--period-minutes 44640 --limit-ms 1000000000000", input) == CommandResult { stdout }
}
