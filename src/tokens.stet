// Reads the names, numbers and punctuation of a description.

import scan { Position }
import unicode
import ./problem { Problem }

pub type Tokens { scanner: scan.Scanner }

pub fn Tokens.new(source: Str) -> Tokens {
  var scanner = scan.new(source, scan.Comments { line: "#" })
  _ = scanner.eat("\u{feff}")  // Some editors begin a file with a byte order mark.
  Tokens { scanner }
}

// Returns the offset of the next token. French text has no-break spaces, which are skipped too.
pub fn Tokens.offset(edit self) -> Size {
  loop {
    _ = @scanner.skip_to_token()
    spaces = @scanner.eat_chars_while(c => unicode.category(c) is :space_separator)
    if spaces.is_empty() { return @scanner.offset() }
  }
}

pub fn Tokens.is_at_end(edit self) -> Bool { @offset() == @scanner.text.size }

pub fn Tokens.eat(edit self, punctuation: Str) -> Bool {
  _ = @offset()
  @scanner.eat(punctuation)
}

pub fn Tokens.demand(edit self, punctuation: Str) {
  if not @eat(punctuation) {
    fail @problem_at(@scanner.offset(), "expected `{punctuation}`")
  }
}

pub fn Tokens.demand_word(edit self, word: Str) {
  start = @offset()
  if @name() != word { fail @problem_at(start, "expected `{word}`") }
}

// Reads a name, if one is next. An accent gives the same name however it's encoded.
pub fn Tokens.name(edit self) -> Text? {
  _ = @offset()
  if not unicode.is_letter(try @scanner.peek()) { return none }
  unicode.nfc(@scanner.eat_chars_while(continues_name))
}

fn continues_name(c: Char) -> Bool {
  unicode.is_letter(c) or c.is_digit() or c == '_' or unicode.category(c) is :nonspacing_mark
}

const number_characters = ascii_set("0123456789.")

// Reads a number with no sign, if one is next.
pub fn Tokens.number(edit self) -> F64? {
  start = @offset()
  digits = @scanner.eat_while(number_characters)
  if digits.is_empty() { return none }
  if digits.to_float() is some(value) and value.is_finite() { return value }
  fail @problem_at(start, "this isn't a number")
}

pub fn Tokens.problem_at(self, offset: Size, message: Str) -> Problem {
  Problem { kind: :bad_description, message, position: scan.position(@scanner.text, offset) }
}
