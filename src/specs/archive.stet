// The terms that the claims in archive.stet use. None of this runs.
part of archive

spec fn is_comment(text: [u8]) -> Bool { text.trim().first() == '#' }

// More than white space follows a CR that follows a `#`. It may be meant as a line of its own.
spec fn hides_text(text: [u8]) -> Bool {
  any cr in 0..text.size {
    text[cr] == '\r'
      and (any before in 0..cr { text[before] == '#' })
      and (any after in cr..text.size { not text[after].is_space() })
  }
}

spec fn is_skipped(text: [u8]) -> Bool {
  text.trim().size == 0 or (is_comment(text) and not hides_text(text))
}

spec fn last_four_are_timestamps(fields: [List<u8>]) -> Bool {
  fields.size >= 4
    and every i in fields.size - 4..fields.size { packed_timestamp(fields[i]) is not none }
}

spec fn is_comment_ending_in_four_timestamps(text: [u8]) -> Bool {
  is_comment(text) and last_four_are_timestamps(text.trim().word_list())
}

spec fn Archive.records_of(self, server: Text) -> [Record] { @by_server.get(server) else [] }

// The line has six fields, and is added under its own server and monitor. No other record changes.
spec fn adds_one_record(before: Archive, after: Archive, line: Int, fields: [List<u8>]) -> Bool {
  fields.size == 6
    and (any name, _ in after.by_server { name.bytes == fields[0] })
    and every name: Text {
      had = before.records_of(name)
      if name.bytes == fields[0] {
        after.records_of(name).last() is some(added)
          and after.records_of(name) == had + [added]
          and added.line == line
          and added.monitor.bytes == fields[1]
      } else {
        after.records_of(name) == had
      }
    }
}
