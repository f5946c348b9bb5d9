import system { FakeDisk }

with Fs, Disk = FakeDisk.new()

fn read_after_writing(edit log: Tail, contents: [u8], max_bytes: Size = 99) -> News {
  Fs.write_file("ice.log", contents)
  log.read("ice.log", max_bytes)
}

test "half a line is held back until the rest arrives" {
  var log = Tail.new()
  expect read_after_writing(edit log, "one\ntw").lines == "one\n"
  expect read_after_writing(edit log, "one\ntwo") == News { lines: [] }
  expect read_after_writing(edit log, "one\ntwo\nthree\n").lines == "two\nthree\n"
}

test "a log that's replaced is read from its beginning, whether it's shorter or longer" {
  var log = Tail.new()
  _ = read_after_writing(edit log, "one\ntw")
  contents = each("", "1\n", "a much longer log\n")
  expect read_after_writing(edit log, contents)
    == News { lines: copy contents.bytes, is_replaced: true }
}

test "every line is read once, however the writes and reads are cut" (
  pieces: List<(Text, Bool)>,
  limit: u8,
) {
  var log = Tail.new(), written = List<u8>(), seen = List<u8>()
  for (piece, ends_line) in pieces + [("", true)] {
    written.extend(piece)
    if ends_line { written.push('\n') }
    loop {
      news = read_after_writing(edit log, written, Size(limit) + 1)
      expect not news.is_replaced
      seen.extend(news.lines)
      if not news.has_more { break }
    }
  }

  expect seen == written
}
