// The notes on single exchanges: impossible timing, zeros and the rollover.
import server/scenarios { CommandResult }
import ../main { run }
import ../stamps { asked, readings, rollover, stamp, tick, zero }

with scenarios

test "a timestamp of zero is noted as such, unless its exchange is set aside" {
  input = """
    alder oslo {stamp("07:10")} {zero} {zero} {stamp("07:10", 31.25)}
    birch oslo {asked("07:10")}
    birch oslo {stamp("07:10:01")} {zero} {zero} {zero}
    cedar oslo {stamp("07:10")} {stamp("07:10", 15.625)} {zero} {stamp("07:10", 31.25)}
    elm oslo {asked(rollover, early_ms: 15.625 + tick)}

    """
  stdout = """
    Offsets are in ms, and up to 100 either way is allowed.

    Server     Old average  Old                              Agreed offset  In  Out  Of  New        Finding
    alder   -4008381000015  rejected  286586295968.750 to 286586296000.000   0    1   1  wrong      confirmed
    birch   -1002095250250  rejected                       0.000 to 15.625   1    0   1  right      wrongly rejected
    cedar   -2004190500008  rejected                                  none   0    0   1  undecided  rejected without proof
    elm      2147483647999  rejected                     -15.625 to 15.625   1    0   1  right      wrongly rejected

    alder: line 1, from oslo, has a timestamp of zero, which is read as the rollover but may mean unknown
    birch: line 3, from oslo, has a timestamp of zero, which is read as the rollover but may mean unknown
    cedar: line 4, from oslo, is set aside: the server held the request for longer than the round trip
    elm: line 5, from oslo, straddles the rollover

    4 servers: 0 wrongly accepted, 2 wrongly rejected, 0 accepted without proof, 1 rejected without proof, 1 confirmed.

    """
  expect run("", input) == CommandResult { stdout }
}

test "timing that's impossible by one tick is set aside, and its monitor still counts in Of" {
  // Line 2 has two flaws, and is noted for the monitor's.
  input = """
    alder oslo {readings("07:10", [0, 15.625, 15.625 - tick, 31.25])}
    alder lima {readings("07:10", [tick, 15.625, 15.625 - tick, 0])}
    alder cork {asked("07:10")}
    birch oslo {readings("07:10", [0, 0, 15.625, 15.625])}
    birch oslo {readings("07:10", [0, 0, 15.625 + tick, 15.625])}

    """
  stdout = """
    Offsets are in ms, and up to 100 either way is allowed.

    Server  Old average  Old        Agreed offset  In  Out  Of  New        Finding
    alder             5  accepted            none   1    0   3  undecided  accepted without proof
    birch             0  accepted  0.000 to 0.000   1    0   1  right      confirmed

    alder: line 1, from oslo, is set aside: the server replied before it had the request
    alder: line 2, from lima, is set aside: the reply arrived before the request was sent
    birch: line 5, from oslo, is set aside: the server held the request for longer than the round trip

    2 servers: 0 wrongly accepted, 0 wrongly rejected, 1 accepted without proof, 0 rejected without proof, 1 confirmed.

    """
  expect run("", input) == CommandResult { stdout }
}
