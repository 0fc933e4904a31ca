// Changes a mark's numbers in a description, and keeps every other byte as it was.
import shlex
import ./change { Change, number_text }
import ./description { default_stroke_mm }
import ./page { Kind }

// Which words of a mark's line hold the x of each of its points. Each is followed by its y.
fn x_words(kind: Kind) -> List<Int> {
  if kind == :line { [3, 6] } else { [3] }
}

// Which word holds its weight. It's the last, and a line or a box may leave it out.
fn weight_word(kind: Kind) -> Int {
  if kind == :dot { 6 } else { 9 }
}

// A word's `text` is without its quotes. It's written in the bytes from `start` up to `end`.
data Word { text: Text, start: Int, end: Int }

fn Word.number(self) -> F64 { @text.to_float() else panic("the line has been read before") }

const blanks = ascii_set(" \t\r")

fn words_of(line: Str) -> List<Word> {
  var words = List<Word>(), start = line.bytes.skip(0, blanks)
  for end in 1..=line.size {
    if end <= start or (end < line.size and not blanks.has(line[end])) { continue }
    if line[start] == '#' { break }

    // A blank that's quoted doesn't end the word.
    some([text]) = shlex.split(line[start..end]) else continue
    words.push(Word { text, start, end })
    start = line.bytes.skip(end, blanks)
  }

  words
}

// Returns the weight of the mark that this line describes.
pub fn weight_in(line: Str, kind: Kind) -> F64 {
  words_of(line).get(weight_word(kind))?.number() else default_stroke_mm
}

// Returns the outer size, across and down, of the box that this line describes.
pub fn box_size_in(line: Str) -> (F64, F64) {
  words = words_of(line)
  (words[6].number(), words[7].number())
}

pub fn rewritten(line: Str, kind: Kind, change: Change) -> Text {
  words = words_of(line)
  var numbers = List<(Int, F64)>()
  if change.move is some(move) {
    for x in x_words(kind) {
      for (at, sign) in [(x, move.direction.dx), (x + 1, move.direction.dy)] {
        if sign != 0 { numbers.push((at, words[at].number() + F64(sign) * move.mm)) }
      }
    }
  }

  if change.weight is some(weight) { numbers.push((weight_word(kind), weight)) }

  var text = "", done = 0
  for (at, number) in numbers {
    if words.get(at) is some(word) {
      text.add("{line[done..word.start]}{number_text(number)}")
      done = word.end
    } else {
      end = words[words.size - 1].end
      text.add("{line[done..end]} width {number_text(number)}")
      done = end
    }
  }

  text + line[done..]
}
