const stamps = "00000001.00000002 00000003.00000004 00000005.00000006"

test "a line's timestamps are unpacked in order, and filed under its server" {
  var archive = Archive.new()
  archive.add_line(7, " tick\tzürich  {stamps} FFFFffff.80000000 ")
  exchange = Exchange {
    monitor_sent: 0x1_0000_0002,
    server_received: 0x3_0000_0004,
    server_sent: 0x5_0000_0006,
    monitor_received: 0xffff_ffff_8000_0000,
  }

  expect archive.by_server
    == Map.of_pairs([("tick", [Record { line: 7, monitor: "zürich", exchange }])])
}

test "blank lines and comments are skipped" {
  var archive = Archive.new()
  archive.add_line(1, each("", " \t", "# saved in March", "  #", "\r # late", "# a\r\r \t\u{c}"))
  expect archive.by_server.is_empty()
}

test "a comment's first field includes its #, so that one is never a timestamp" {
  var archive = Archive.new()
  archive.add_line(1, "#00000007.00000008 {stamps}")
  archive.add_line(2, "# 00000007.00000008 {stamps}")
  expect archive.comments_ending_in_four_timestamps == [2]
}

test "a comment that goes on after a CR is refused" {
  var archive = Archive.new()
  expect archive.add_line(1, each("#\rx", " # a\r# b", "# a\r \r\tb\r", "#\r\u{a0}")) fails :lone_cr
}

test "a line needs exactly six fields" {
  var archive = Archive.new()
  expect archive.add_line(1, "tick oslo {stamps}") fails :wrong_field_count
  expect archive.add_line(1, "tick oslo {stamps} {stamps}") fails :wrong_field_count
}

test "a timestamp of any other shape is refused" {
  last = each(
    "7.8",
    "0000000700000008",
    "00000007:00000008",
    "0000000g.00000008",
    "00000007.+0000008",
    "00000007.0000000800",
  )
  var archive = Archive.new()
  expect archive.add_line(1, "tick oslo {stamps} {last}") fails :bad_timestamp
}

test "each place in a timestamp takes only a hex digit, or only the dot" {
  at = each(0..17)
  for byte in 0..=255 {
    var field = copy "01234567.89abcdef".bytes
    field[at] = u8(byte)
    allowed = if at == 8 { "." } else { "0123456789abcdefABCDEF" }
    expect (packed_timestamp(field) is not none) == allowed.bytes.has(u8(byte))
  }
}

test "a name that could garble the report is refused" {
  bad = [u8(each(0x1b, 0xff))]
  rest = " {stamps} 00000007.00000008"
  var archive = Archive.new()
  expect archive.add_line(1, concat([bad, " oslo", rest])) fails :bad_name
  expect archive.add_line(1, concat(["tick ", bad, rest])) fails :bad_name
}

test "a name may be in any script, but may hide nothing" {
  name = each("ntp-1.example", "[2001:db8::1]", "zu\u{308}rich", "東京", "قطر")
  hidden = each("\u{feff}", "\u{ad}", "\u{2060}", "\u{202f}")
  rest = "{stamps} 00000007.00000008"
  var archive = Archive.new()
  expect archive.add_line(1, "{name}{hidden} {name} {rest}") fails :bad_name
  expect archive.add_line(2, "{name} {name}{hidden} {rest}") fails :bad_name
  archive.add_line(3, "{name} {name} {rest}")
  expect archive.by_server.has(name)
}

// The format characters that can be seen: signs that span digits, and joiners of hieroglyphs.
fn is_visible_format(code: Int) -> Bool {
  code is 0x600..=0x605 | 0x6dd | 0x70f | 0x890 | 0x891 | 0x8e2 | 0x110bd | 0x110cd
    or code is 0x13430..=0x1343f
}

const braille_with_no_dots = 0x2800

test "of all Unicode, a name may have just the characters that aren't blank or controls" {
  var misjudged = List<Text>()
  for code in 0..=0x10ffff {
    c = Char.of(u32(code)) else continue
    is_blank = match unicode.category(c) {
      :private_use => continue  // Unicode doesn't say how these look.
      :control | :space_separator | :line_separator | :paragraph_separator => true
      :format => not is_visible_format(code)
      else => unicode.is_default_ignorable(c) or code == braille_with_no_dots
    }

    is_refused = parse_name("oslo{c}").is_empty() catch _ { true }
    if is_refused != is_blank { misjudged.push(code.hex(4)) }
  }

  expect misjudged == []
}
