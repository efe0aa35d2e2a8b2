// These tests run the real main, and the real C module, on a simulated machine.
import server/scenarios { CommandResult, run_command }
import ./model { Trips }

const sample: [u8] = embed "../sample/pool.txt"
const sample_report: [u8] = embed "../sample/report.txt"

fn text_of(bytes: [u8]) -> Str { bytes.utf8() else panic("the samples are UTF-8") }

fn with_tool(scene: fn()) {
  scenarios.run(main, autostart: false, files: [("pool.txt", text_of(sample))], scene)
}

test "the sample's report, from a file or from standard input" with scenarios {
  with_tool(() => {
    expected = CommandResult { stdout: text_of(sample_report) }
    expect run_command("pool.txt") == expected
    expect run_command("", input: text_of(sample).replace("\n", "\r\n")) == expected
  })
}

test "the limit applies to both the old verdict and the new" with scenarios {
  with_tool(() => {
    expect run_command("--limit-ms 300 pool.txt").stdout.ends_with(
      "0 wrongly accepted, 1 wrongly rejected, 0 accepted without proof, 0 rejected without proof, 4 confirmed.\n"
    )
    expect run_command("--limit-ms -1 pool.txt").exit_code == 2
    expect run_command("--limit-ms 1000000000001 pool.txt").exit_code == 2
  })
}

test "a bad line or a missing file stops the run, with no report" with scenarios {
  with_tool(() => {
    expect run_command("", input: "# saved\n\ntick oslo\n") == CommandResult {
      exit_code: 1,
      stderr: "offset-check: line 3: expected a server, a monitor and four timestamps\n",
    }

    expect run_command("x")
      == CommandResult { exit_code: 2, stderr: "offset-check: \"x\": no such file or folder\n" }
  })
}

test "the command prints the model's report for a mixed file" (trips: Trips, limit: u8)
    with scenarios {
  with_tool(() => {
    ran = run_command("--limit-ms {limit}", input: model.file_lines(trips).join("\n"))
    expect ran.exit_code == 0 and ran.stderr == ""
    expect model.unpadded_lines(ran.stdout) == model.report_lines(trips, limit)
  })
}

test "an invisible character can't split a server, and leave one monitor to condemn it"
    with scenarios {
  // A byte-order mark, as joining two files can leave, and three kinds of space.
  hidden = each("\u{feff}", "\u{200b}", "\u{a0}", "\u{3000}")
  fast = "00000001.00000000 00000001.80000000 00000001.80000000 00000001.00000000"
  exact = "00000001.00000000 00000001.00000000 00000001.00000000 00000001.00000000"
  with_tool(() => {
    ran = run_command(
      "",
      input: "tick oslo {fast}\n{hidden}tick lima {exact}\n{hidden}tick pune {exact}\n",
    )
    expect ran.exit_code == 1 and ran.stdout == ""
    expect ran.stderr.starts_with("offset-check: line 2: a name ")
  })
}
