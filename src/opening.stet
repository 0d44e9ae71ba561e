// How every picture begins, and how one that was saved earlier is known by that.
import markup

// Don't change a byte of this, not even in the hatching. -o would then disown every picture that
// users have saved, and refuse to replace it.
//
// The hatching fills an unknown cell, so that it can't be taken for a score of zero.
pub fn write(width: Str, height: Str, title: Str) -> Html {
  """
    <svg xmlns="http://www.w3.org/2000/svg" width="{width}" height="{height}" viewBox="0 0 {width} {height}"
     font-family="Helvetica, Arial, sans-serif" fill="#222">
    <title>{title}</title>
    <defs><pattern id="unknown" width="4" height="4" patternUnits="userSpaceOnUse" patternTransform="rotate(45)">
    <rect width="4" height="4" fill="#e2e2e2"/><rect width="1.2" height="4" fill="#969696"/></pattern></defs>
    """
}

// What's the same in every opening. The title comes before the last piece, and a number lies
// between any other two.
const pieces: List<Text> = write("*", "*", "*").xml().split('*').map(piece => "{piece}")
const digits = ascii_set("0123456789")

// It's `undecided` if the bytes end before the opening does, and agree with it that far.
pub type Verdict = own | foreign | undecided

// Whether a file that starts with these bytes is one of this program's pictures.
pub fn judge(start: [u8]) -> Verdict {
  var rest = start
  for at, piece in pieces {
    if at == pieces.size - 1 {
      rest = rest[rest.find_or_end('<')..]  // A title's own < is escaped.
    } else if at > 0 {
      rest = rest[rest.skip(0, digits)..]
    }

    if not rest.starts_with(piece) {
      return if piece.bytes.starts_with(rest) { :undecided } else { :foreign }
    }

    rest = rest[piece.size..]
  }

  :own
}
