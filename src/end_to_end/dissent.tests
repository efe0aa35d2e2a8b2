// The notes on monitors that dissent, in a file that's judged whole.
import server/scenarios { CommandResult }
import ../main { run }
import ../stamps { asked, spanning, tick }

with scenarios

test "a monitor that only once places a right server outside is named" {
  input = """
    alder oslo {asked("06:26:08")}
    alder lima {asked("06:26:24")}
    alder cork {asked("06:26:40")}
    alder cork {spanning("06:26:56", 375, 437.5)}

    """
  stdout = """
    Offsets are in ms, and up to 100 either way is allowed.

    Server  Old average  Old           Agreed offset  In  Out  Of  New    Finding
    alder           101  rejected  -15.625 to 15.625   2    0   3  right  wrongly rejected

    alder: cork dissents at times, and places it outside the limit in 1 of 2 exchanges, first at line 4

    1 server: 0 wrongly accepted, 1 wrongly rejected, 0 accepted without proof, 0 rejected without proof, 0 confirmed.

    """
  expect run("", input) == CommandResult { stdout }
}

test "both kinds of dissent are sorted together, and count no impossible exchange" {
  input = """
    # birch is fast
    birch oslo {spanning("06:26:24", 375, 437.5)}
    birch lima {spanning("06:26:40", 375, 437.5)}
    birch pune {spanning("06:26:56", 375, 437.5)}
    birch cork {asked("06:27:12", round_trip_ms: 218.75, held_ms: 250)}
    birch cork {spanning("06:27:28", 375, 437.5)}
    birch cork {asked("06:27:44")}
    birch kobe {asked("06:28")}
    birch cork {asked("06:28:16", offset_ms: 125, round_trip_ms: 750)}
    birch cork {asked("06:28:32")}

    """
  stdout = """
    Offsets are in ms, and up to 100 either way is allowed.

    Server  Old average  Old            Agreed offset  In  Out  Of  New    Finding
    birch           194  rejected  375.000 to 437.500   1    3   5  wrong  confirmed

    birch: cork dissents at times, and places it inside the limit in 2 of 4 exchanges, first at line 7
    birch: kobe dissents, and places it at -15.625 to 15.625
    birch: line 5, from cork, is set aside: the server held the request for longer than the round trip

    1 server: 0 wrongly accepted, 0 wrongly rejected, 0 accepted without proof, 0 rejected without proof, 1 confirmed.

    """
  expect run("", input) == CommandResult { stdout }
}

test "dissent at times starts one tick past the limit, and needs a verdict" {
  input = """
    cedar oslo {asked("06:26:08")}
    cedar lima {asked("06:26:24")}
    cedar lima {spanning("06:26:40", 125, 250)}
    cedar cork {asked("06:26:56")}
    cedar cork {spanning("06:27:12", -250, -125 - tick)}
    cedar cork {spanning("06:27:28", 125 + tick, 250)}
    elm oslo {asked("06:27:44")}
    elm cork {asked("06:28")}
    elm cork {spanning("06:28:16", 375, 437.5)}

    """
  stdout = """
    Offsets are in ms, and up to 125 either way is allowed.

    Server  Old average  Old            Agreed offset  In  Out  Of  New        Finding
    cedar            31  accepted  -15.625 to 125.000   2    0   3  right      confirmed
    elm             135  rejected    15.625 to 15.625   1    0   2  undecided  rejected without proof

    cedar: its offset moved, as 2 of 3 monitors show, so try --period-minutes
    cedar: cork dissents at times, and places it outside the limit in 2 of 3 exchanges, first at line 5

    2 servers: 0 wrongly accepted, 0 wrongly rejected, 0 accepted without proof, 1 rejected without proof, 1 confirmed.

    """
  expect run("--limit-ms 125", input) == CommandResult { stdout }
}
