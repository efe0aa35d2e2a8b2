// Clocks that move, in a file that's judged whole.
import server/scenarios { CommandResult }
import ../main { run }
import ../stamps { asked }

with scenarios

test "an offset is said to have moved if most monitors show it, and not if ranges touch" {
  input = """
    alder oslo {asked("07:10")}
    alder lima {asked("07:10")}
    alder oslo {asked("07:25", offset_ms: 1000)}
    alder lima {asked("07:25", offset_ms: 1000)}
    alder cork {asked("07:10")}
    birch oslo {asked("07:10")}
    birch lima {asked("07:10")}
    birch oslo {asked("07:25", offset_ms: 46.875)}
    birch lima {asked("07:25", offset_ms: 31.25)}
    cedar oslo {asked("07:10")}
    cedar lima {asked("07:10")}
    cedar oslo {asked("07:25", offset_ms: 62.5)}
    cedar lima {asked("07:25", offset_ms: 62.5)}
    cedar cork {asked("07:10", offset_ms: 1000)}

    """
  stdout = """
    Offsets are in ms, and up to 100 either way is allowed.

    Server  Old average  Old           Agreed offset  In  Out  Of  New        Finding
    alder           399  rejected  15.625 to 984.375   1    0   3  undecided  rejected without proof
    birch            19  accepted   15.625 to 15.625   2    0   2  right      confirmed
    cedar           224  rejected   15.625 to 46.875   2    1   3  right      wrongly rejected

    alder: its offset moved, as 2 of 3 monitors show, so try --period-minutes
    cedar: its offset moved, as 2 of 3 monitors show, so try --period-minutes
    cedar: cork dissents, and places it at 984.375 to 1015.625

    3 servers: 0 wrongly accepted, 1 wrongly rejected, 0 accepted without proof, 1 rejected without proof, 1 confirmed.

    """
  expect run("", input) == CommandResult { stdout }
}
