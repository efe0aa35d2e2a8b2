// Clocks that move, in a file that's judged whole.
import server/scenarios { CommandResult }
import ../main { run }
import ../stamps { asked, spanning, tick }

with scenarios

test "an offset is said to have moved if most monitors show it, and not if ranges touch" {
  input = """
    alder oslo {asked("07:10")}
    alder lima {asked("07:10")}
    alder oslo {asked("07:25", offset_ms: 1000)}
    alder lima {asked("07:25", offset_ms: 1000)}
    alder cork {asked("07:10")}
    birch oslo {asked("07:10")}
    birch lima {asked("07:10")}
    birch oslo {asked("07:25", offset_ms: 46.875)}
    birch lima {asked("07:25", offset_ms: 31.25)}
    cedar oslo {asked("07:10")}
    cedar lima {asked("07:10")}
    cedar oslo {asked("07:25", offset_ms: 62.5)}
    cedar lima {asked("07:25", offset_ms: 62.5)}
    cedar cork {asked("07:10", offset_ms: 1000)}

    """
  stdout = """
    Offsets are in ms, and up to 100 either way is allowed.

    Server  Old average  Old           Agreed offset  In  Out  Of  New        Finding
    alder           399  rejected  15.625 to 984.375   1    0   3  undecided  rejected without proof
    birch            19  accepted   15.625 to 15.625   2    0   2  right      confirmed
    cedar           224  rejected   15.625 to 46.875   2    1   3  right      wrongly rejected

    alder: its offset moved, as 2 of 3 monitors show, so try --period-minutes
    cedar: its offset moved, as 2 of 3 monitors show, so try --period-minutes
    cedar: cork dissents, and places it at 984.375 to 1015.625

    3 servers: 0 wrongly accepted, 1 wrongly rejected, 0 accepted without proof, 1 rejected without proof, 1 confirmed.

    """
  expect run("", input) == CommandResult { stdout }
}

test "errors that cancel in the old average still count as Out" {
  // The last line is from sample/pool.txt: 100.8 ms fast, which the old module truncates to 100.
  input = """
    alder oslo {asked("07:10", offset_ms: 500)}
    alder lima {asked("07:10:01", offset_ms: 500)}
    alder oslo {asked("07:11", offset_ms: -500)}
    alder lima {asked("07:11:01", offset_ms: -500)}
    birch oslo {asked("07:10")}
    birch lima {asked("07:10:01")}
    birch cork {asked("07:10:02", offset_ms: 500)}
    birch cork {asked("07:11:02", offset_ms: -500)}
    cedar oslo eeeb000a.00000000 eeeb000a.19d49518 eeeb000a.19d7dbf4 eeeb000a.0010624d

    """
  stdout = """
    Offsets are in ms, and up to 100 either way is allowed.

    Server  Old average  Old             Agreed offset  In  Out  Of  New    Finding
    alder             0  accepted  -484.375 to 484.375   0    2   2  wrong  wrongly accepted
    birch             0  accepted    -15.625 to 15.625   2    1   3  right  confirmed
    cedar           100  accepted   100.700 to 100.900   0    1   1  wrong  wrongly accepted

    alder: its offset moved, as 2 of 2 monitors show, so try --period-minutes
    birch: cork dissents, and finds it both too fast and too slow

    3 servers: 2 wrongly accepted, 0 wrongly rejected, 0 accepted without proof, 0 rejected without proof, 1 confirmed.

    """
  expect run("", input) == CommandResult { stdout }
}

test "with a limit of 0, one tick is enough to be outside, or to have moved" {
  input = """
    alder oslo {spanning("07:10", 0, 0)}
    birch oslo {spanning("07:10", tick, tick)}
    cedar oslo {spanning("07:10", 0, 0)}
    cedar oslo {spanning("07:11", tick, tick)}

    """
  stdout = """
    Offsets are in ms, and up to 0 either way is allowed.

    Server  Old average  Old        Agreed offset  In  Out  Of  New        Finding
    alder             0  accepted  0.000 to 0.000   1    0   1  right      confirmed
    birch             0  accepted  0.000 to 0.001   0    1   1  wrong      wrongly accepted
    cedar             0  accepted  0.000 to 0.001   0    0   1  undecided  accepted without proof

    cedar: its offset moved, as 1 of 1 monitors show, so try --period-minutes

    3 servers: 1 wrongly accepted, 0 wrongly rejected, 1 accepted without proof, 0 rejected without proof, 1 confirmed.

    """
  expect run("--limit-ms 0", input) == CommandResult { stdout }
}
