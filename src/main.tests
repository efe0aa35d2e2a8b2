// These tests run the real main, and the real C module, on a simulated machine. The ones here are
// about the command as a whole, and end_to_end/ has a file for each other subject.
import server/scenarios { CommandResult, run_command }
import ./model { Trips }
import ./stamps { exact, readings }

with scenarios

const sample: [u8] = embed "../sample/pool.txt"
const sample_report: [u8] = embed "../sample/report.txt"
const readme: [u8] = embed "../README.md"

fn text_of(bytes: [u8]) -> Str { bytes.utf8() else panic("the samples are UTF-8") }

// Runs the command on a new machine, whose one file, pool.txt, holds `pool`.
pub fn run(arguments: Str, input: [u8] = [], pool: [u8] = sample) -> CommandResult {
  var ran = CommandResult {}
  scenarios.run(main, autostart: false, files: [("pool.txt", pool)], () => {
    ran = run_command(arguments, input: input)
  })

  ran
}

pub fn refusal(line: Int, message: Str) -> CommandResult {
  CommandResult { exit_code: 1, stderr: "offset-check: line {line}: {message}\n" }
}

test "the sample's report, from a file or from standard input" {
  expected = CommandResult { stdout: text_of(sample_report) }
  expect run("pool.txt") == expected
  expect run("", text_of(sample).replace("\n", "\r\n")) == expected
}

test "README.md shows all that the command prints for the sample" {
  printed = run("pool.txt").stdout.lines().map(line => "    {line}".trim_end() + "\n").join("")
  expect readme.contains("$ tmp/main sample/pool.txt\n{printed}\n")
}

test "the limit applies to both the old verdict and the new" {
  expect run("--limit-ms 300 pool.txt").stdout.ends_with(
    "0 wrongly accepted, 1 wrongly rejected, 0 accepted without proof, 0 rejected without proof, 4 confirmed.\n"
  )
}

test "the limit is from 0 to 10^12 ms" {
  bad = each("-1", "1000000000001")
  for ran in [run("--limit-ms {bad} pool.txt"), run("--limit-ms {bad}", "alder oslo {exact}\n")] {
    expect ran.exit_code == 2 and ran.stdout == "" and ran.stderr.contains("--limit-ms")
  }
}

test "a bad line or a missing file stops the run, with no report" {
  expect run("", "# saved\n\ntick oslo\n")
    == refusal(3, "expected a server, a monitor and four timestamps")

  with_prefix = "{readings("07:10", [0, 15.625, 15.625])} 0xeb0a48.08000000"
  expect run("", "# saved\nalder oslo {exact}\nalder lima {with_prefix}\n")
    == refusal(3, "a timestamp has to be 8 hex digits, a dot and 8 more")

  stderr = "offset-check: \"missing.txt\": no such file or folder\n"
  expect run("missing.txt") == CommandResult { exit_code: 2, stderr }
}

test "the command prints the model's report for a mixed file" (trips: Trips, limit: u8) {
  ran = run("--limit-ms {limit}", model.file_lines(trips).join("\n"))
  expect ran.exit_code == 0 and ran.stderr == ""
  expect model.unpadded_lines(ran.stdout) == model.report_lines(trips, limit)
}
