// Reads saved exchanges. Each line has a server, a monitor and four timestamps.
import unicode
import ./exchanges { Exchange }
import ./legacy { Legacy }

const max_name_bytes = 255

pub data Record { line: Int, monitor: Text, exchange: Exchange }

pub type Archive {
  pub readonly by_server: Map<Text, List<Record>>,

  // The lines of the comments that end in four timestamps. Each may have swallowed an exchange.
  pub readonly stamped_comments: List<Int> = [],
}
  claim every _, records in @by_server { records.size > 0 }

  // The report repeats names, and pads every row to the longest, so a huge one would swamp it.
  claim every server, records in @by_server {
    server.size <= 255 and records.all(record => record.monitor.size <= 255)
  }

pub table Problem   | message: LogLine {
  wrong_field_count | "expected a server, a monitor and four timestamps"
  bad_name          | "a name has to be UTF-8, with no control or invisible characters"
  long_name         | "a name can have at most {max_name_bytes} bytes"
  bad_timestamp     | "a timestamp has to be 8 hex digits, a dot and 8 more"
  lone_cr           | "a comment goes on after a CR, but lines have to end with LF or CR LF"
}

pub fn Archive.new() -> Archive { Archive { by_server: Map() } }

spec fn Archive.records_of(self, server: Text) -> [Record] { @by_server.get(server) else [] }

spec fn is_comment(text: [u8]) -> Bool { text.trim().first() == '#' }

// More than white space follows a CR that follows a `#`. It may be meant as a line of its own.
spec fn hides_text(text: [u8]) -> Bool {
  any cr in 0..text.size {
    text[cr] == '\r'
      and (any before in 0..cr { text[before] == '#' })
      and (any after in cr..text.size { not text[after].is_space() })
  }
}

spec fn is_skipped(text: [u8]) -> Bool {
  text.trim().size == 0 or (is_comment(text) and not hides_text(text))
}

spec fn is_stamped(fields: [List<u8>]) -> Bool {
  fields.size >= 4
    and every i in fields.size - 4..fields.size { packed_timestamp(fields[i]) is not none }
}

pub fn Archive.add_line(edit self, line: Int, text: [u8]) {
  claim if fails { identical(self, old self) }
  claim if is_skipped(text) { identical(@by_server, old @by_server) }
  claim if is_skipped(text) { succeeds }
  claim if is_comment(text) and hides_text(text) { fails }

  // A comment that ends in four timestamps is recorded once, and no other line is.
  claim if succeeds and is_comment(text) and is_stamped(text.trim().word_list()) {
    @stamped_comments == old @stamped_comments + [line]
  } else {
    @stamped_comments == old @stamped_comments
  }

  // Any other line is refused, or added under its own server and monitor. Nothing else changes.
  claim if succeeds and not is_skipped(text) {
    words = text.trim().word_list()
    words.size == 6 and every name: Text {
      had = (old self).records_of(name)
      if name.bytes == words[0] {
        @records_of(name).last() is some(added)
          and @records_of(name) == had + [added]
          and added.line == line
          and added.monitor.bytes == words[1]
      } else {
        @records_of(name) == had
      }
    }
  }

  claim if succeeds and not is_skipped(text) {
    any name, _ in @by_server { name.bytes == text.trim().word_list()[0] }
  }

  content = text.trim()
  if content.is_empty() { return }
  if content.starts_with("#") {
    // Trimming has removed any CR that comes before the `#`, or has only white space after it.
    if content.has('\r') { fail Problem.lone_cr }
    if ends_in_four_timestamps(content) { @stamped_comments.push(line) }
    return
  }

  fields = content.words().list()
  if fields.size != 6 { fail Problem.wrong_field_count }

  server = parse_name(fields[0])
  monitor = parse_name(fields[1])
  var packed = List<u8>()
  for field in fields[2..] {
    packed.extend(packed_timestamp(field) else fail Problem.bad_timestamp)
  }

  record = Record { line, monitor, exchange: Legacy.unpack(packed) }
  @by_server.get_or_insert(server, []).push(record)
}

// A comment can be of any length, so this keeps no list of its fields.
fn ends_in_four_timestamps(comment: [u8]) -> Bool {
  claim result == is_stamped(comment.word_list())

  spec fields = comment.word_list()
  spec var done = 0
  var in_a_row = 0
  for field in comment.words() {
    invariant 0 <= in_a_row <= done <= fields.size and _rest.remaining() == fields[done..]
    invariant every i in done - in_a_row..done { packed_timestamp(fields[i]) is not none }
    invariant in_a_row == done or packed_timestamp(fields[done - in_a_row - 1]) is none

    spec done += 1
    in_a_row = if packed_timestamp(field) is none { 0 } else { in_a_row + 1 }
  }

  in_a_row >= 4
}

fn parse_name(field: [u8]) -> Str {
  if field.size > max_name_bytes { fail Problem.long_name }
  name = field.utf8() else fail Problem.bad_name
  if name.chars.any(c => c.is_unsafe_to_print() or is_invisible(c)) { fail Problem.bad_name }
  name
}

// With one of these, what looks like one server or monitor would be counted as two.
fn is_invisible(c: Char) -> Bool {
  // Unicode doesn't call the blank Braille pattern or the marks around an annotation ignorable.
  c.is_space() or unicode.is_default_ignorable(c) or c is '\u{2800}' | '\u{fff9}'..='\u{fffb}'
}

// Returns the eight bytes of a timestamp such as eeeb0000.80000000.
fn packed_timestamp(field: [u8]) -> [u8; 8]? {
  if field.size != 17 or field[8] != '.' { return none }
  seconds = try field[..8].parse_digits(16)
  fraction = try field[9..].parse_digits(16)
  ((u64(seconds) << 32) | u64(fraction)).be_bytes()
}
