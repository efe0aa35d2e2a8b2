// Reads saved exchanges. Each line has a server, a monitor and four timestamps.
part specs/archive

import unicode
import ./exchanges { Exchange }
import ./legacy { Legacy }

const max_name_bytes = 255

pub data Record { line: Int, monitor: Text, exchange: Exchange }

pub type Archive {
  pub readonly by_server: Map<Text, List<Record>>,

  // These are line numbers. Each such comment may have swallowed an exchange.
  pub readonly comments_ending_in_four_timestamps: List<Int> = [],
}
  claim every _, records in @by_server { records.size > 0 }

  // The report repeats names, and pads every row to the longest, so a huge one would swamp it.
  claim every server, records in @by_server {
    server.size <= 255 and records.all(record => record.monitor.size <= 255)
  }

pub table Problem   | message: LogLine {
  wrong_field_count | "expected a server, a monitor and four timestamps"
  bad_name          | "a name has to be UTF-8, with no control or invisible characters"
  long_name         | "a name can have at most {max_name_bytes} bytes"
  bad_timestamp     | "a timestamp has to be 8 hex digits, a dot and 8 more"
  lone_cr           | "a comment goes on after a CR, but lines have to end with LF or CR LF"
}

pub fn Archive.new() -> Archive { Archive { by_server: Map() } }

pub fn Archive.add_line(edit self, line: Int, text: [u8]) {
  claim if fails { identical(self, old self) }
  claim if is_skipped(text) { succeeds and identical(@by_server, old @by_server) }
  claim if is_comment(text) and hides_text(text) { fails }
  claim if succeeds and not is_skipped(text) {
    adds_one_record(old self, self, line, text.trim().word_list())
  }

  claim @comments_ending_in_four_timestamps
    == old @comments_ending_in_four_timestamps
      + if succeeds and is_comment_ending_in_four_timestamps(text) { [line] } else { [] }

  content = text.trim()
  if content.is_empty() { return }
  if content.starts_with("#") { @add_comment(line, content) } else { @add_exchange(line, content) }
}

fn Archive.add_comment(edit self, line: Int, trimmed: [u8]) {
  // Trimming has removed any CR that comes before the `#`, or has only white space after it.
  if trimmed.has('\r') { fail Problem.lone_cr }
  if ends_in_four_timestamps(trimmed) { @comments_ending_in_four_timestamps.push(line) }
}

fn Archive.add_exchange(edit self, line: Int, trimmed: [u8]) {
  fields = trimmed.words().list()
  if fields.size != 6 { fail Problem.wrong_field_count }

  server = parse_name(fields[0])
  monitor = parse_name(fields[1])
  record = Record { line, monitor, exchange: parse_exchange(fields[2..]) }
  @by_server.get_or_insert(server, []).push(record)
}

// The timestamps are packed into bytes, only for the C module to turn them back into numbers.
// That's on purpose: SPEC.md has this command keep the old module's unpacking.
fn parse_exchange(timestamps: [[u8]]) -> Exchange {
  require timestamps.size == 4

  var packed = List<u8>()
  packed.reserve(legacy.record_size)
  for field in timestamps {
    packed.extend(packed_timestamp(field) else fail Problem.bad_timestamp)
  }

  Legacy.unpack(packed)
}

// Returns a timestamp such as eeeb0000.80000000 as the eight bytes that Legacy.unpack reads.
//
// It goes by way of a number for speed, since that allocates nothing. With codec.from_hex, which
// makes lists, a run took 8% longer.
fn packed_timestamp(field: [u8]) -> [u8; 8]? {
  if field.size != 17 or field[8] != '.' { return none }
  seconds = try field[..8].parse_digits(16)
  fraction = try field[9..].parse_digits(16)
  ((u64(seconds) << 32) | u64(fraction)).be_bytes()
}

// A comment can be of any length, so this keeps no list of its fields.
fn ends_in_four_timestamps(comment: [u8]) -> Bool {
  claim result == last_four_are_timestamps(comment.word_list())

  spec fields = comment.word_list()
  spec var done = 0
  var in_a_row = 0
  for field in comment.words() {
    invariant 0 <= in_a_row <= done <= fields.size and _rest.remaining() == fields[done..]
    invariant every i in done - in_a_row..done { packed_timestamp(fields[i]) is not none }
    invariant in_a_row == done or packed_timestamp(fields[done - in_a_row - 1]) is none

    spec done += 1
    in_a_row = if packed_timestamp(field) is none { 0 } else { in_a_row + 1 }
  }

  in_a_row >= 4
}

fn parse_name(field: [u8]) -> Str {
  if field.size > max_name_bytes { fail Problem.long_name }
  name = field.utf8() else fail Problem.bad_name
  if name.chars.any(c => c.is_unsafe_to_print() or is_invisible(c)) { fail Problem.bad_name }
  name
}

// With one of these, what looks like one server or monitor would be counted as two.
fn is_invisible(c: Char) -> Bool {
  // Unicode doesn't call the blank Braille pattern or the marks around an annotation ignorable.
  c.is_space() or unicode.is_default_ignorable(c) or c is '\u{2800}' | '\u{fff9}'..='\u{fffb}'
}
