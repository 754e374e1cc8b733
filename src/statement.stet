// Splits a scenario or a list of shared routines into statements, one for each line, and reads
// their words.
import codec
import ./machine { Range, Word }
import ./range_map { Overlap }

pub data Mistake { line: Int, message: Text }

pub Mistake is Shown {
  fn text(self) -> Text { "line {@line}: {@message}" }
}

// `rest` is the part that hasn't been read yet.
pub type Statement { line: Int, pub readonly keyword: Str, rest: Str }

// A statement that opens a section, and those that follow it up to the next such statement.
pub data Section { head: Statement, body: List<Statement> }

const blanks = ascii_set(" \t")

// Leaves out blank lines and comments.
pub fn parse(text: Str) -> List<Statement> {
  var statements = List<Statement>()
  for index, line in text.lines() {
    (keyword, rest) = first_word(without_comment(line).trim())
    if not keyword.is_empty() {
      statements.push(Statement { line: index + 1, keyword, rest })
    }
  }

  statements
}

// A comment starts at a `#` that begins a word.
fn without_comment(line: Str) -> Str {
  for at, byte in line.bytes {
    if byte == '#' and (at == 0 or blanks.has(line[at - 1])) { return line[..at] }
  }

  line
}

fn first_word(text: Str) -> (Str, Str) {
  end = text.find_in(blanks) else text.size
  (text[..end], text[end..].trim_start())
}

// Returns the statements that come before any opener, and then the sections.
pub fn sections(statements: [Statement], openers: [Str]) -> (List<Statement>, List<Section>) {
  from statements

  var leading = List<Statement>(), found = List<Section>()
  for statement in statements {
    if openers.has(statement.keyword) {
      found.push(Section { head: statement, body: [] })
    } else if edit found.last() is some(section) {
      section.body.push(statement)
    } else {
      leading.push(statement)
    }
  }

  (leading, found)
}

pub fn Statement.mistake(self, message: Str) -> Mistake { Mistake { line: @line, message } }

pub fn Statement.out_of_place(self, expected: Str) -> Mistake {
  @mistake("expected {expected}, but found '{@keyword}'")
}

pub fn Statement.overlap(self, what: Str, overlap: Overlap) -> Mistake {
  @mistake("the {what} at {overlap.first} and {overlap.second} overlap")
}

pub fn Statement.has_more(self) -> Bool { not @rest.is_empty() }

pub fn Statement.finish(self) {
  if @has_more() { fail @mistake("didn't expect '{@rest}'") }
}

// `what` names the word for an error message, here and below.
pub fn Statement.word(edit self, what: Str) -> Text {
  if not @has_more() { fail @mistake("expected {what}") }

  (word, rest) = first_word(@rest)
  @rest = rest
  word
}

// Reads the rest of the line, with any spaces inside it.
pub fn Statement.remainder(edit self, what: Str) -> Text {
  if not @has_more() { fail @mistake("expected {what}") }

  replace(edit @rest, "")
}

// Reads the next word only if it's this one.
pub fn Statement.accept(edit self, word: Str) -> Bool {
  (next, rest) = first_word(@rest)
  if next == word { @rest = rest }
  next == word
}

pub fn Statement.require_word(edit self, word: Str) {
  if not @accept(word) { fail @mistake("expected '{word}'") }
}

// Reads a word and converts it. `convert` returns none if the word isn't valid.
pub fn Statement.value<T: Owned>(edit self, what: Str, convert: fn(Str) -> T?) -> T {
  word = @word(what)
  convert(word) else fail @mistake("expected {what}, but found '{word}'")
}

pub fn Statement.number(edit self, what: Str) -> Word {
  @value(what, word => Word.of(try parse_number(word)))
}

pub fn Statement.range(edit self) -> Range {
  @value("a range such as 0x10..0x20", word => parse_range(word, parse_number))
}

pub fn Statement.hex(edit self, what: Str) -> List<u8> {
  @value("{what} in pairs of hex digits", word => codec.from_hex(word))
}

const name_characters =
  ascii_set_where(c => c is 'a'..='z' | 'A'..='Z' | '0'..='9' | '_' | '-' | '.')

// These names become the names of files.
pub fn Statement.name(edit self) -> Text {
  name = @word("a name")
  if not name.bytes.all(c => name_characters.has(c)) or name.starts_with(".") {
    fail @mistake("a name has only letters, digits, '_', '-' and '.', and no '.' at its start")
  }

  name
}

pub fn parse_number(word: Str) -> Int? {
  if word.strip_prefix("0x") is some(digits) {
    digits.parse_digits(16)
  } else {
    word.parse_digits(10)
  }
}

pub fn parse_range(word: Str, parse_end: fn(Str) -> Int?) -> Range? {
  (start, end) = word.cut_text("..")
  Range.between(try parse_end(start), try parse_end(try end))
}
