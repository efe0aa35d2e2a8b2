// Which names of servers and monitors are accepted.
import server/scenarios { CommandResult }
import ../main { refusal, run }
import ../stamps { exact, fast }

with scenarios

test "a name of over 255 bytes is refused" {
  names = each("{"a".repeat(256)} oslo", "alder {"é".repeat(128)}", "{"a".repeat(100_000)} oslo")
  expect run("", "alder oslo {exact}\n{names} {exact}\n")
    == refusal(2, "a name can have at most 255 bytes")
}

test "names of 255 bytes are accepted" {
  server = "a".repeat(255)
  input = "{server} {"m".repeat(255)} {exact}\n"
  stdout = """
    Offsets are in ms, and up to 100 either way is allowed.

    {"Server".pad_end(255)}  Old average  Old           Agreed offset  In  Out  Of  New    Finding
    {server}            0  accepted  -15.625 to 15.625   1    0   1  right  confirmed

    1 server: 0 wrongly accepted, 0 wrongly rejected, 0 accepted without proof, 0 rejected without proof, 1 confirmed.

    """
  expect run("", input) == CommandResult { stdout }
}

test "an invisible character can't split a server, and leave one monitor to condemn it" {
  // A byte-order mark, as joining two files can leave, and three kinds of space.
  hidden = each("\u{feff}", "\u{200b}", "\u{a0}", "\u{3000}")
  ran = run("", "tick oslo {fast}\n{hidden}tick lima {exact}\n{hidden}tick pune {exact}\n")
  expect ran.exit_code == 1 and ran.stdout == ""
  expect ran.stderr.starts_with("offset-check: line 2: a name ")
}

test "a character that shows as nothing can't give a monitor a second vote" {
  blank = each("\u{2800}", "\u{fff9}", "\u{fffa}", "\u{fffb}")
  input = each(
    "alder oslo {fast}\nalder oslo{blank} {fast}\nalder lima {exact}\n",
    "alder oslo {exact}\nalder{blank} oslo {exact}\n",
  )
  expect run("", input)
    == refusal(2, "a name has to be UTF-8, with no control or invisible characters")
}

test "case matters in a name but not in hex, and any white space can separate fields" {
  input = [
    "\u{feff}alder\toslo\t{fast.replace(" ", "\t")}",
    "alder Oslo {fast.replace("eeeb", "EEEB")} \r",
    " \t",
    "  alder\u{c}lima {exact}",
    "Birch oslo {exact}",
  ].join("\n")
  stdout = """
    Offsets are in ms, and up to 100 either way is allowed.

    Server  Old average  Old            Agreed offset  In  Out  Of  New    Finding
    Birch             0  accepted   -15.625 to 15.625   1    0   1  right  confirmed
    alder           332  rejected  484.375 to 515.625   1    2   3  wrong  confirmed

    alder: lima dissents, and places it at -15.625 to 15.625

    2 servers: 0 wrongly accepted, 0 wrongly rejected, 0 accepted without proof, 0 rejected without proof, 2 confirmed.

    """
  expect run("", input) == CommandResult { stdout }
}
