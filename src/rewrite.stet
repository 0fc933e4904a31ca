// Reads and changes the numbers on a mark's line of a description, and keeps every other byte.
import shlex
import ./change { Change, number_text }
import ./description { default_stroke_mm }
import ./page { Kind }

// The words of a mark's line. A line or a box may leave out its width.
table pattern_of(kind: Kind) -> Str {
  :line => "line NAME from X Y to X Y width WEIGHT"
  :box  => "box NAME at X Y size ACROSS DOWN width WEIGHT"
  :dot  => "dot NAME at X Y size WEIGHT"
  :gray => "gray NAME at X Y size ACROSS DOWN tone WEIGHT"
}

// Returns the positions of the words that fill this slot of the pattern.
fn positions_of(slot: Str, kind: Kind) -> List<Int> {
  var positions = List<Int>()
  for at, word in pattern_of(kind).words().list() {
    if word == slot { positions.push(at) }
  }

  positions
}

fn position_of(slot: Str, kind: Kind) -> Int {
  [only] = positions_of(slot, kind) else panic("the pattern has this slot once")
  only
}

// A word's `text` is without its quotes. It's written in the bytes from `start` up to `end`.
data Word { text: Text, start: Int, end: Int }

fn Word.number(self) -> F64 { @text.to_float() else panic("the line has been read before") }

const blanks = ascii_set(" \t\r")

fn words_of(line: Str) -> List<Word> {
  var words = List<Word>(), start = line.bytes.skip(0, blanks)
  for end in 1..=line.size {
    if end <= start or (end < line.size and not blanks.has(line[end])) { continue }
    if line[start] == '#' { break }

    // A blank that's quoted doesn't end the word.
    some([text]) = shlex.split(line[start..end]) else continue
    words.push(Word { text, start, end })
    start = line.bytes.skip(end, blanks)
  }

  words
}

// Returns the weight of the mark that this line describes.
pub fn weight_in(line: Str, kind: Kind) -> F64 {
  words_of(line).get(position_of("WEIGHT", kind))?.number() else default_stroke_mm
}

// Returns the outer size, across and down, of the box that this line describes.
pub fn box_size_in(line: Str) -> (F64, F64) {
  words = words_of(line)
  (words[position_of("ACROSS", :box)].number(), words[position_of("DOWN", :box)].number())
}

pub fn rewritten(line: Str, kind: Kind, change: Change) -> Text {
  words = words_of(line)
  var numbers = List<(Int, F64)>()
  if change.move is some(move) {
    // A move is along one axis, so these come in the order that they're written.
    for (slot, sign) in [("X", move.direction.dx), ("Y", move.direction.dy)] {
      if sign == 0 { continue }
      for at in positions_of(slot, kind) {
        numbers.push((at, words[at].number() + F64(sign) * move.mm))
      }
    }
  }

  if change.weight is some(weight) { numbers.push((position_of("WEIGHT", kind), weight)) }

  var text = "", done = 0
  for (at, number) in numbers {
    if words.get(at) is some(word) {
      text.add("{line[done..word.start]}{number_text(number)}")
      done = word.end
    } else {
      end = words[words.size - 1].end
      text.add("{line[done..end]} width {number_text(number)}")
      done = end
    }
  }

  text + line[done..]
}
