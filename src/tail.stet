// Follows a file as it grows.
import io

// This covers a few lines, and each line has a time in it, so another job's log won't match.
const remembered_bytes = 256

// `is_replaced` means that what was read before is no longer in the file, and that `lines` start
// from its beginning.
pub data News { lines: List<u8>, is_replaced: Bool = false, has_more: Bool = false }

pub type Tail { offset: Size = 0, last_bytes: List<u8> = [], unfinished_line: List<u8> = [] }
  claim not @unfinished_line.has('\n')

pub fn Tail.new() -> Tail { Tail {} }

// Reads up to `max_bytes` more. A line is held back until its newline arrives, since half a date
// can look like another date.
pub fn Tail.read(edit self, path: Path, max_bytes: Size = 1 << 20) -> News {
  claim if fails { self == old self }

  file = io.open(path)
  is_replaced = file.read_exact(@offset - @last_bytes.size, @last_bytes.size) != @last_bytes
  var fresh = List<u8>()
  file.read_with(
    at: if is_replaced { 0 } else { @offset },
    max_bytes: max_bytes,
    chunk => fresh.extend(chunk),
  )

  if is_replaced { self = Tail {} }
  @offset += fresh.size
  @last_bytes =
    copy concat([@last_bytes, fresh.last_items(remembered_bytes)]).last_items(remembered_bytes)
  News { lines: @finish_lines(fresh), is_replaced, has_more: fresh.size == max_bytes }
}

fn Tail.finish_lines(edit self, fresh: [u8]) -> List<u8> {
  // No byte is dropped, and only whole lines are passed on.
  claim result + @unfinished_line == old @unfinished_line + fresh
  claim if result.last() is some(byte) { byte == '\n' }

  newline = fresh.find_last('\n') else {
    @unfinished_line.extend(fresh)
    return []
  }

  @unfinished_line.extend(fresh[..newline + 1])
  replace(edit @unfinished_line, copy fresh[newline + 1..])
}
