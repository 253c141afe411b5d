// Turns the pieces of a trace into lines, wherever the pieces were cut.

pub type Lines {
  pub readonly partial: List<u8>,  // what has come since the last newline
  pub readonly seen: ProofOnly<List<u8>>,
}
  claim @partial == after_last_newline(@seen)

pub fn Lines.new() -> Lines {
  claim result.seen.size == 0

  Lines { partial: [], seen: proof_only([]) }
}

// Returns the lines that this piece ends, without their newlines.
pub fn Lines.add(edit self, piece: [u8]) -> List<List<u8>> {
  // The lines so far depend only on the bytes so far, and not on where they were cut.
  claim @seen == old @seen + piece
  claim ended_lines(old @seen) + result == ended_lines(@seen)

  var ended = List<List<u8>>()
  for at, byte in piece {
    invariant @partial == after_last_newline(@seen + piece[..at])
    invariant ended_lines(@seen) + ended == ended_lines(@seen + piece[..at])

    if byte == '\n' {
      ended.push(copy @partial)
      @partial.clear()
    } else {
      @partial.push(byte)
    }
  }

  @seen = proof_only(@seen + piece)
  ended
}

// The last line needs no newline.
pub spec fn all_lines(bytes: [u8]) -> [[u8]] {
  rest = after_last_newline(bytes)
  if rest.is_empty() { ended_lines(bytes) } else { ended_lines(bytes) + [rest] }
}

pub spec fn ended_lines(bytes: [u8]) -> [[u8]] {
  last = bytes.last() else return []
  earlier = bytes[..bytes.size - 1]
  if last == '\n' {
    ended_lines(earlier) + [after_last_newline(earlier)]
  } else {
    ended_lines(earlier)
  }
}

pub spec fn after_last_newline(bytes: [u8]) -> [u8] {
  last = bytes.last() else return []
  if last == '\n' { [] } else { after_last_newline(bytes[..bytes.size - 1]) + [last] }
}
