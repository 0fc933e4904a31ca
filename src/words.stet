// Reads the words on one line of a description.
import shlex

pub data Mistake { line_number: Int, message: Text }

pub type Words { line_number: Int, rest: Deque<Text> }

// Words are split as in a shell, so that quotes hold a name together and `#` begins a comment.
pub fn Words.new(line: Str, line_number: Int) -> Words {
  split = shlex.split(line, skip_comments: true) else fail Mistake {
    line_number,
    message: "a quote isn't closed, or the line ends in a backslash",
  }

  var rest = Deque<Text>()
  for word in take split { rest.push_back(word) }
  Words { line_number, rest }
}

pub fn Words.mistake(self, message: Str) -> Mistake {
  Mistake { line_number: @line_number, message }
}

// The mistake of having the next word where something else should be.
pub fn Words.expected(self, what: Str) -> Mistake {
  found = if @rest.first() is some(word) { "\"{word}\"" } else { "the end of the line" }
  @mistake("expected {what}, but found {found}")
}

pub fn Words.is_done(self) -> Bool { @rest.is_empty() }

pub fn Words.finish(self) {
  if not @is_done() { fail @expected("the end of the line") }
}

// Takes the next word if `convert` accepts it.
pub fn Words.try_read<T: Owned>(edit self, convert: fn(Str) -> T?) -> T? {
  value = try convert(try @rest.first())
  _ = @rest.pop_front()
  value
}

pub fn Words.read<T: Owned>(edit self, what: Str, convert: fn(Str) -> T?) -> T {
  @try_read(convert) else fail @expected(what)
}

pub fn Words.eat(edit self, keyword: Str) -> Bool {
  @try_read(word => if word == keyword { true } else { none }) is not none
}

pub fn Words.keyword(edit self, keyword: Str) {
  if not @eat(keyword) { fail @expected("\"{keyword}\"") }
}

pub fn Words.number(edit self, what: Str, low: F64, high: F64) -> F64 {
  @read("{what} from {low} to {high}", word => {
    if word.to_float() is some(number) and low <= number <= high { number } else { none }
  })
}
