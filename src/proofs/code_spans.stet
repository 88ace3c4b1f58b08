// Why a line's spans are those of its single marks, if it has no doubled ones.
part of code_spans

// A span is open just while an odd number of marks have passed, unless none is left to close it.
spec fn follows_marks(open: Size?, is_inside: Bool, runs_left: Map<Size, Int>) -> Bool {
  if open is some(size) {
    size == 1 and is_inside
  } else {
    not is_inside or (runs_left.get(1) else 0) <= 0
  }
}

proof fn marks_are_counted(bytes: [u8]) {
  claim bytes.count_occurrences("`") == bytes.count(byte => byte == '`')
  claim bytes.replace("`", "").size == bytes.count(byte => byte != '`')
  decreases bytes.size

  if bytes.find_bytes("`") is some(at) { marks_are_counted(bytes[at + 1..]) }
}

proof fn runs_are_single(bytes: [u8]) {
  spec chunks = bytes.chunks_by(byte => byte == '`')
  claim if any chunk in chunks { chunk[0] != '`' } {
    any byte in bytes { byte != '`' }
  }

  claim if not bytes.contains("``") {
    (every chunk in chunks { chunk[0] != '`' or chunk.size == 1 })
      and chunks.count(chunk => chunk[0] == '`') == bytes.count(byte => byte == '`')
  }

  decreases bytes.size

  if chunks.first() is some(first) {
    spec rest = bytes[first.size..]
    runs_are_single(rest)
    prove chunks == [first] + rest.chunks_by(byte => byte == '`')
    prove bytes == first + rest
    prove every byte in first { (byte == '`') == (first[0] == '`') }

    prove if first[0] == '`' and first.size > 1 { appears_at(bytes, "``", 0) }
  }
}
