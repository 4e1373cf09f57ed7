// Reads the names, numbers and punctuation of a description.

import scan { Position }
import unicode
import ./problem { Problem }

pub type Tokens {
  scanner: scan.Scanner,
  counted_bytes: Size = 0,
  counted: Position = Position { line: 1, column: 1 },
}
  claim @counted_bytes <= @scanner.offset()
  claim @counted.line <= @counted_bytes + 1 and @counted.column <= @counted_bytes + 1
  claim every method { @remaining() <= (old self).remaining() }

// How many bytes are left to read.
pub spec fn Tokens.remaining(self) -> Int { @scanner.remaining() }

pub fn Tokens.new(source: Str) -> Tokens {
  text = source.trim_prefix("\u{feff}")  // Some editors begin a file with a byte order mark.
  Tokens { scanner: scan.new(text) }
}

// Skips comments and Unicode's spaces, such as the no-break ones of French text.
fn Tokens.skip_blanks(edit self) {
  loop {
    decreases @scanner.remaining()

    _ = @scanner.eat_chars_while(c => c.is_space())
    if not @scanner.eat("#") { return }
    _ = @scanner.eat_chars_while(c => not ends_line(c))
  }
}

// A comment has to end wherever an editor starts a new line, or it would hide the lines below it.
fn ends_line(c: Char) -> Bool { c is '\n'..='\r' | '\u{85}' | '\u{2028}' | '\u{2029}' }

// Returns where the next token starts. It counts on from its last answer, so it's cheap to ask.
pub fn Tokens.position(edit self) -> Position {
  @skip_blanks()
  @counted = position_after(@counted, @scanner.text_since(@counted_bytes))
  @counted_bytes = @scanner.offset()
  @counted
}

fn position_after(start: Position, text: Str) -> Position {
  proved require start.line <= 1 << 57, start.column <= 1 << 57

  claim result.line <= start.line + text.size and result.column <= max(start.column, 1) + text.size

  var line = start.line, column = start.column, previous = ' '
  for c in text.chars {
    invariant line + _rest.size <= start.line + text.size
    invariant column + _rest.size <= max(start.column, 1) + text.size

    if not ends_line(c) {
      column += 1
    } else if (previous, c) != ('\r', '\n') {
      (line, column) = (line + 1, 1)
    }

    previous = c
  }

  Position { line, column }
}

pub fn Tokens.is_at_end(edit self) -> Bool {
  @skip_blanks()
  @scanner.is_at_end()
}

pub fn Tokens.eat(edit self, punctuation: Str) -> Bool {
  claim if result { @remaining() <= (old self).remaining() - punctuation.size }

  @skip_blanks()
  @scanner.eat(punctuation)
}

pub fn Tokens.demand(edit self, punctuation: Str) {
  claim if succeeds { @remaining() <= (old self).remaining() - punctuation.size }

  if not @eat(punctuation) { fail mistake(@position(), "expected `{punctuation}`") }
}

pub fn Tokens.demand_word(edit self, word: Str) {
  start = @position()
  if @name() != word { fail mistake(start, "expected `{word}`") }
}

// Reads a name, if one is next. An accent gives the same name however it's encoded.
pub fn Tokens.name(edit self) -> Text? {
  @skip_blanks()
  if not unicode.is_letter(try @scanner.peek()) { return none }
  unicode.nfc(@scanner.eat_chars_while(continues_name))
}

fn continues_name(c: Char) -> Bool {
  unicode.is_letter(c) or c.is_digit() or c == '_' or unicode.category(c) is :nonspacing_mark
}

const number_characters = ascii_set("0123456789.")

// Reads a number with no sign, if one is next.
pub fn Tokens.number(edit self) -> F64? {
  start = @position()
  digits = @scanner.eat_while(number_characters)
  if digits.is_empty() { return none }
  if digits.to_float() is some(value) and value.is_finite() { return value }
  fail mistake(start, "this isn't a number")
}

pub fn mistake(position: Position, message: Str) -> Problem {
  Problem { kind: :bad_description, message, position }
}
