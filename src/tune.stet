// Reads what follows "tune:" on a typed line.
import unicode
import ./comments
import ./fraction { Fraction }
import ./pitch
import ./problem { Mistake }
import ./song { Share }

// Gives the pitches of each syllable in turn. The text may end in a comment.
pub fn read_line(text: Str) -> List<List<Share>> {
  unicode.words(comments.strip_from_tune(text)).filter(word => word != "|").map(read_slur)
}

// Reads a slur, or a pitch on its own.
fn read_slur(word: Str) -> List<Share> {
  pieces = word.split('~').list()
  if pieces.has("") {
    fail Mistake { message: "\"{word}\" needs a pitch on each side of its ~" }
  }

  shares = pieces.map(read_share)
  if shares.size == 1 and word.has('(') {
    fail Mistake { message: "\"{word}\" has a number, which only the pitches of a slur can have" }
  }

  shares
}

fn read_share(written: Str) -> Share {
  (name, bracketed) = written.cut('(')
  parsed = pitch.parse(name) else fail Mistake {
    message: "\"{written}\" isn't a pitch, which looks like G, F# or Bb3, in an octave from 2 to 6",
  }

  number = bracketed else return Share(parsed, Fraction { top: 1 })
  if number.strip_suffix(")") is some(inside) and fraction.parse(inside) is some(weight) {
    return Share(parsed, weight)
  }

  fail Mistake { message: "the number in \"{written}\" should look like (2), (1.5) or (1/3)" }
}
