// Finds a line's code spans as Markdown does: a run of backticks opens one, and the next run of the
// same size closes it. A run that no other could close opens nothing.
part proofs/code_spans

import ./script

// A run of backticks, or a stretch of a token's other text.
type Piece = run(size: Size) | text

pub spec fn has_doubled_marks(tokens: [Str]) -> Bool {
  any token in tokens { token.bytes.contains("``") }
}

// Says for each token whether it starts inside a span that already has some text.
pub fn continued_by(tokens: [Str]) -> List<Bool> {
  claim result.size == tokens.size

  // Without doubled marks, it ties no words but those that single marks do.
  claim if not has_doubled_marks(tokens) and tokens.all(token => not token.is_empty()) {
    every at, continues in result {
      if continues { script.gap_after(tokens[..at]) is :inside_code }
    }
  }

  spec is_plain = not has_doubled_marks(tokens) and tokens.all(token => not token.is_empty())
  var runs_left = Map<Size, Int>()
  for token in tokens {
    for piece in pieces(token) {
      if piece is :run(size) { runs_left.increment(size) }
    }
  }

  var continues = List<Bool>(), open: Size? = none, has_text = false
  for at, token in tokens {
    invariant continues.size == at

    invariant if is_plain {
      follows_marks(open, script.is_inside_marks(tokens[..at]), runs_left)
    }

    // A mark that stands alone closes a span, or opens one that has no text yet.
    invariant if is_plain and open is not none and has_text {
      at > 0 and script.unmarked(tokens[at - 1]).size > 0
    }

    continues.push(open is not none and has_text)
    parts = pieces(token)
    for done, piece in parts {
      invariant if is_plain {
        follows_marks(
          open,
          script.is_inside_marks(tokens[..at])
            != (parts[..done].count(it => it is :run(_)) % 2 == 1),
          runs_left,
        )
      }

      invariant if is_plain and open is not none and has_text and done > 0 {
        parts[done - 1] is :text
      }

      match piece {
        :text => has_text = true
        :run(size) => {
          runs_left[size] -= 1
          if open == size {
            open = none
          } else if open is none and runs_left[size] > 0 {
            (open, has_text) = (size, false)
          }
        }
      }
    }
  }

  continues
}

fn pieces(token: Str) -> List<Piece> {
  claim token.is_empty() or result.size > 0
  claim if result.has(:text) { script.unmarked(token).size > 0 }
  claim if not token.bytes.contains("``") {
    result.all(piece => piece is :text | :run(1))
      and result.count(it => it is :run(_)) == token.bytes.count_occurrences("`")
  }

  proof marks_are_counted(token.bytes)
  proof runs_are_single(token.bytes)
  token.bytes.chunks_by(byte => byte == '`').map(chunk => {
    if chunk[0] == '`' { Piece.run(chunk.size) } else { Piece.text }
  })
}
