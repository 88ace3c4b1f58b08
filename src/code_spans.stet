// Finds a line's code spans as Markdown does: a run of backticks opens one, and the next run of the
// same size closes it. A run that no other could close opens nothing.

// A run of backticks, or a stretch of a token's other text.
type Piece = run(size: Size) | text

// Says for each token whether it starts inside a span that already has some text.
pub fn continued_by(tokens: [Str]) -> List<Bool> {
  claim result.size == tokens.size

  var runs_left = Map<Size, Int>()
  for token in tokens {
    for piece in pieces(token) {
      if piece is :run(size) { runs_left.increment(size) }
    }
  }

  var continues = List<Bool>(), open: Size? = none, has_text = false
  for token in tokens {
    continues.push(open is not none and has_text)
    for piece in pieces(token) {
      match piece {
        :text => has_text = true
        :run(size) => {
          runs_left[size] -= 1
          if open == size {
            open = none
          } else if open is none and runs_left[size] > 0 {
            (open, has_text) = (size, false)
          }
        }
      }
    }
  }

  continues
}

fn pieces(token: Str) -> List<Piece> {
  token.bytes.chunks_by(byte => byte == '`').map(chunk => {
    if chunk[0] == '`' { Piece.run(chunk.size) } else { Piece.text }
  })
}
