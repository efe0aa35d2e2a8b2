// These tests run the real main, and the real C module, on a simulated machine.
import server/scenarios { CommandResult, run_command }
import ./model { Trips }

const sample: [u8] = embed "../sample/pool.txt"
const sample_report: [u8] = embed "../sample/report.txt"

fn text_of(bytes: [u8]) -> Str { bytes.utf8() else panic("the samples are UTF-8") }

fn with_tool(scene: fn()) {
  scenarios.run(main, autostart: false, files: [("pool.txt", text_of(sample))], scene)
}

test "the sample's report, from a file or from standard input" with scenarios {
  with_tool(() => {
    expected = CommandResult { stdout: text_of(sample_report) }
    expect run_command("pool.txt") == expected
    expect run_command("", input: text_of(sample).replace("\n", "\r\n")) == expected
  })
}

test "the limit applies to both the old verdict and the new" with scenarios {
  with_tool(() => {
    expect run_command("--limit-ms 300 pool.txt").stdout.ends_with(
      "0 wrongly accepted, 1 wrongly rejected, 0 accepted without proof, 0 rejected without proof, 4 confirmed.\n"
    )
    expect run_command("--limit-ms -1 pool.txt").exit_code == 2
    expect run_command("--limit-ms 1000000000001 pool.txt").exit_code == 2
  })
}

test "a bad line or a missing file stops the run, with no report" with scenarios {
  with_tool(() => {
    expect run_command("", input: "# saved\n\ntick oslo\n") == CommandResult {
      exit_code: 1,
      stderr: "offset-check: line 3: expected a server, a monitor and four timestamps\n",
    }

    expect run_command("x")
      == CommandResult { exit_code: 2, stderr: "offset-check: \"x\": no such file or folder\n" }
  })
}

test "the command prints the model's report for a mixed file" (trips: Trips, limit: u8)
    with scenarios {
  with_tool(() => {
    ran = run_command("--limit-ms {limit}", input: model.file_lines(trips).join("\n"))
    expect ran.exit_code == 0 and ran.stderr == ""
    expect model.unpadded_lines(ran.stdout) == model.report_lines(trips, limit)
  })
}

test "an invisible character can't split a server, and leave one monitor to condemn it"
    with scenarios {
  // A byte-order mark, as joining two files can leave, and three kinds of space.
  hidden = each("\u{feff}", "\u{200b}", "\u{a0}", "\u{3000}")
  fast = "00000001.00000000 00000001.80000000 00000001.80000000 00000001.00000000"
  exact = "00000001.00000000 00000001.00000000 00000001.00000000 00000001.00000000"
  with_tool(() => {
    ran = run_command(
      "",
      input: "tick oslo {fast}\n{hidden}tick lima {exact}\n{hidden}tick pune {exact}\n",
    )
    expect ran.exit_code == 1 and ran.stdout == ""
    expect ran.stderr.starts_with("offset-check: line 2: a name ")
  })
}

test "a monitor that only once places a right server outside is named" with scenarios {
  input = """
    alder oslo eeeb0000.00000000 eeeb0000.04000000 eeeb0000.04000000 eeeb0000.08000000
    alder lima eeeb0010.00000000 eeeb0010.04000000 eeeb0010.04000000 eeeb0010.08000000
    alder cork eeeb0020.00000000 eeeb0020.04000000 eeeb0020.04000000 eeeb0020.08000000
    alder cork eeeb0030.00000000 eeeb0030.70000000 eeeb0030.70000000 eeeb0030.10000000

    """
  stdout = """
    Offsets are in ms, and up to 100 either way is allowed.

    Server  Old average  Old           Agreed offset  In  Out  Of  New    Finding
    alder           101  rejected  -15.625 to 15.625   2    0   3  right  wrongly rejected

    alder: cork dissents at times, and places it outside the limit in 1 of 2 exchanges, first at line 4

    1 server: 0 wrongly accepted, 1 wrongly rejected, 0 accepted without proof, 0 rejected without proof, 0 confirmed.

    """
  with_tool(() => {
    expect run_command("", input: input) == CommandResult { stdout }
  })
}

test "both kinds of dissent are sorted together, and count no impossible exchange" with scenarios {
  input = """
    # birch is fast
    birch oslo eeeb0010.00000000 eeeb0010.70000000 eeeb0010.70000000 eeeb0010.10000000
    birch lima eeeb0020.00000000 eeeb0020.70000000 eeeb0020.70000000 eeeb0020.10000000
    birch pune eeeb0030.00000000 eeeb0030.70000000 eeeb0030.70000000 eeeb0030.10000000
    birch cork eeeb0040.00000000 eeeb003f.fc000000 eeeb0040.3c000000 eeeb0040.38000000
    birch cork eeeb0050.00000000 eeeb0050.70000000 eeeb0050.70000000 eeeb0050.10000000
    birch cork eeeb0060.00000000 eeeb0060.04000000 eeeb0060.04000000 eeeb0060.08000000
    birch kobe eeeb0070.00000000 eeeb0070.04000000 eeeb0070.04000000 eeeb0070.08000000
    birch cork eeeb0080.00000000 eeeb0080.80000000 eeeb0080.80000000 eeeb0080.c0000000
    birch cork eeeb0090.00000000 eeeb0090.04000000 eeeb0090.04000000 eeeb0090.08000000

    """
  stdout = """
    Offsets are in ms, and up to 100 either way is allowed.

    Server  Old average  Old            Agreed offset  In  Out  Of  New    Finding
    birch           194  rejected  375.000 to 437.500   1    3   5  wrong  confirmed

    birch: cork dissents at times, and places it inside the limit in 2 of 4 exchanges, first at line 7
    birch: kobe dissents, and places it at -15.625 to 15.625
    birch: line 5, from cork, is set aside: the server held the request for longer than the round trip

    1 server: 0 wrongly accepted, 0 wrongly rejected, 0 accepted without proof, 0 rejected without proof, 1 confirmed.

    """
  with_tool(() => {
    expect run_command("", input: input) == CommandResult { stdout }
  })
}

test "dissent at times starts one tick past the limit, and needs a verdict" with scenarios {
  input = """
    cedar oslo eeeb0000.00000000 eeeb0000.04000000 eeeb0000.04000000 eeeb0000.08000000
    cedar lima eeeb0010.00000000 eeeb0010.04000000 eeeb0010.04000000 eeeb0010.08000000
    cedar lima eeeb0020.00000000 eeeb0020.40000000 eeeb0020.40000000 eeeb0020.20000000
    cedar cork eeeb0030.00000000 eeeb0030.04000000 eeeb0030.04000000 eeeb0030.08000000
    cedar cork eeeb0040.00000000 eeeb003f.dfffffff eeeb003f.dfffffff eeeb0040.1fffffff
    cedar cork eeeb0050.00000000 eeeb0050.40000000 eeeb0050.40000000 eeeb0050.1fffffff
    elm oslo eeeb0060.00000000 eeeb0060.04000000 eeeb0060.04000000 eeeb0060.08000000
    elm cork eeeb0070.00000000 eeeb0070.04000000 eeeb0070.04000000 eeeb0070.08000000
    elm cork eeeb0080.00000000 eeeb0080.70000000 eeeb0080.70000000 eeeb0080.10000000

    """
  stdout = """
    Offsets are in ms, and up to 125 either way is allowed.

    Server  Old average  Old            Agreed offset  In  Out  Of  New        Finding
    cedar            31  accepted  -15.625 to 125.000   2    0   3  right      confirmed
    elm             135  rejected    15.625 to 15.625   1    0   2  undecided  rejected without proof

    cedar: cork dissents at times, and places it outside the limit in 2 of 3 exchanges, first at line 5

    2 servers: 0 wrongly accepted, 0 wrongly rejected, 0 accepted without proof, 1 rejected without proof, 1 confirmed.

    """
  with_tool(() => {
    expect run_command("--limit-ms 125", input: input) == CommandResult { stdout }
  })
}

const good_stamps = "eeeb0000.00000000 eeeb0000.04000000 eeeb0000.04000000 eeeb0000.08000000"

fn refusal(line: Int, message: Str) -> CommandResult {
  CommandResult { exit_code: 1, stderr: "offset-check: line {line}: {message}\n" }
}

test "a comment can't hide the exchanges of a file whose lines end in CR" with scenarios {
  with_tool(() => {
    expect run_command("", input: "# oslo's log\ralder oslo {good_stamps}\r")
      == refusal(1, "a comment goes on after a CR, but lines have to end with LF or CR LF")
  })
}

test "a comment may have a CR that only white space follows" with scenarios {
  input = "# one\r\n# two\r \r\nalder oslo {good_stamps}\r\n# end\r"
  stdout = """
    Offsets are in ms, and up to 100 either way is allowed.

    Server  Old average  Old           Agreed offset  In  Out  Of  New    Finding
    alder             0  accepted  -15.625 to 15.625   1    0   1  right  confirmed

    1 server: 0 wrongly accepted, 0 wrongly rejected, 0 accepted without proof, 0 rejected without proof, 1 confirmed.

    """
  with_tool(() => {
    expect run_command("", input: input) == CommandResult { stdout }
  })
}

type Content = blank | comment | exchange

table Ending | written: Str {
  lf         | "\n"
  cr_lf      | "\r\n"
  cr         | "\r"
}

data Line { is_indented: Bool, content: Content, ending: Ending }
type Lines = List<Line> where it.size <= 8

test "however its lines end, a file is refused or each exchange is reported" (lines: Lines)
    with scenarios {
  var input = "", servers = List<Text>()
  for i, line in lines {
    if line.is_indented { input.add(" \t") }
    match line.content {
      :blank => {}
      :comment => input.add("# saved")
      :exchange => {
        input.add("server{i} oslo {good_stamps}")
        servers.push("server{i}")
      }
    }

    input.add(line.ending.written)
  }

  with_tool(() => {
    ran = run_command("", input: input)
    if ran.exit_code == 0 {
      expect servers.all(server => ran.stdout.contains("\n{server} "))
    } else {
      expect lines.any(line => line.ending == :cr)
      expect ran.exit_code == 1
        and ran.stdout == ""
        and ran.stderr.starts_with("offset-check: line ")
    }
  })
}

test "a name of over 255 bytes is refused" with scenarios {
  names = each("{"a".repeat(256)} oslo", "alder {"é".repeat(128)}", "{"a".repeat(100_000)} oslo")
  with_tool(() => {
    expect run_command("", input: "alder oslo {good_stamps}\n{names} {good_stamps}\n")
      == refusal(2, "a name can have at most 255 bytes")
  })
}

test "names of 255 bytes are accepted" with scenarios {
  server = "a".repeat(255)
  input = "{server} {"m".repeat(255)} {good_stamps}\n"
  stdout = """
    Offsets are in ms, and up to 100 either way is allowed.

    {"Server".pad_end(255)}  Old average  Old           Agreed offset  In  Out  Of  New    Finding
    {server}            0  accepted  -15.625 to 15.625   1    0   1  right  confirmed

    1 server: 0 wrongly accepted, 0 wrongly rejected, 0 accepted without proof, 0 rejected without proof, 1 confirmed.

    """
  with_tool(() => {
    expect run_command("", input: input) == CommandResult { stdout }
  })
}
