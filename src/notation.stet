// Reads the notation, one label to a line. This module knows nothing of how labels relate.
import scan { Position, Scanner }
import time { Date }
import ./dish_name

// A mistake in the file. Lines and columns count from 1.
pub data Problem { at: Position, message: Text }

// A name as it's written in the file.
pub data Mention { name: Text, at: Position }

// The notation gives a batch three digits, so that a slip of the finger can't make a billion
// dishes.
pub type BatchSize = Int where 1 <= it <= 999

// `PARENT>NAME DATE`, or `>NAME DATE` for a founder. After the date, `x3` makes it a batch and
// `iso` a clean isolation.
pub data Transfer {
  parent: Mention?,
  made: Mention,
  date: Date,
  batch_size: BatchSize? = none,
  is_isolation: Bool = false,
}
  where not made.name.bytes.has('.')  // Or it could clash with a dish of a batch.

pub spec fn Transfer.makes(self, name: [u8]) -> Bool {
  size = @batch_size else return name == @made.name
  dish_name.is_numbered(name, @made.name, 1, size)
}

// A dish's name says which label made it.
pub proof fn one_label_for_a_dish(first: Transfer, second: Transfer, name: [u8]) {
  claim if first.makes(name) and second.makes(name) { first.made.name == second.made.name }
}

pub fn Transfer.dish_names(self) -> List<Text> {
  claim every name: Text { result.has(name) == @makes(name) }
  claim every later, name in result {
    every earlier in 0..later { result[earlier] != name }
  }

  size = @batch_size else return [@made.name]
  dish_name.numbered(@made.name, 1, size)
}

// `!DISH DATE`. The note is the line's comment, and may be empty.
pub data Finding { dish: Mention, date: Date, note: Text }

// `~DISH DATE`: the dish was thrown out or used up that day. `~B.2-5 DATE` says so of a range of a
// batch's dishes, and then the name that's mentioned is the batch's.
pub data Removal { dish: Mention, range: Range?, date: Date }
pub data Range { first: BatchSize, last: BatchSize } where first <= last

pub spec fn Removal.names(self, name: [u8]) -> Bool {
  Range { first, last } = @range else return name == @dish.name
  dish_name.is_numbered(name, @dish.name, first, last)
}

pub fn Removal.dish_names(self) -> List<Text> {
  claim every name: Text { result.has(name) == @names(name) }

  Range { first, last } = @range else return [@dish.name]
  dish_name.numbered(@dish.name, first, last)
}

// The labels that could be read, in the order of the file, and a problem for each other one.
pub data Labels {
  transfers: List<Transfer> = [],
  findings: List<Finding> = [],
  removals: List<Removal> = [],
  problems: List<Problem> = [],
}

const byte_order_mark = "\u{feff}"
const blanks = ascii_set(" \t")
const word_ends = ascii_set(" \t>#")
const name_bytes = ascii_set_where(c => c is 'a'..='z' | 'A'..='Z' | '0'..='9' | '-' | '_')

// Something other than blanks comes before any comment.
spec fn has_writing(line: [u8]) -> Bool {
  any at, byte in line {
    byte is not ' ' | '\t' | '\r' | '#' and every earlier in 0..at { line[earlier] != '#' }
  }
}

spec fn Labels.accounts_for(self, line: Int) -> Bool {
  (any transfer in @transfers { transfer.made.at.line == line })
    or (any finding in @findings { finding.dish.at.line == line })
    or (any removal in @removals { removal.dish.at.line == line })
    or any problem in @problems { problem.at.line == line }
}

pub fn read(file: [u8]) -> Labels {
  // No line is skipped: each gives a label or a problem. What it gives is only tested.
  spec lines = (file.strip_prefix(byte_order_mark) else file).parts('\n')
  claim every index, line in lines {
    if has_writing(line) { result.accounts_for(index + 1) }
  }

  var labels = Labels {}, number = 0
  for line in (file.strip_prefix(byte_order_mark) else file).split('\n') {
    invariant 0 <= number <= lines.size and _rest.remaining() == lines[number..]

    number += 1
    bytes = line.strip_suffix("\r") else line
    labels.add_line(bytes, number) catch problem { labels.problems.push(problem) }
  }

  labels
}

fn Labels.add_line(edit self, bytes: [u8], number: Int) {
  claim if succeeds and has_writing(bytes) { @accounts_for(number) }
  claim if fails problem { problem.at.line == number }
  claim every other: Int {
    if (old self).accounts_for(other) { @accounts_for(other) }
  }

  var line = Line { number, scanner: scan.new(printable_text(bytes, number)) }
  if line.is_finished() { return }
  if line.eat("!") {
    @findings.push(line.finding())
  } else if line.eat("~") {
    @removals.push(line.removal())
  } else {
    @transfers.push(line.transfer())
  }
}

// Comments are checked too, because a stray CR in one could hide a label that an editor shows on a
// line of its own.
fn printable_text(bytes: [u8], line: Int) -> Str {
  claim if succeeds { result.bytes == bytes }
  claim if fails problem { problem.at.line == line }

  var offset = 0, column = 1
  while offset < bytes.size {
    at = Position { line, column }
    (char, size) = bytes.decode_char(offset) else fail malformed(at, "this isn't UTF-8 text")
    if char != '\t' and char.is_unsafe_to_print() {
      fail malformed(at, "control character {code_point(char)}")
    }

    offset += size
    column += 1
  }

  bytes.utf8() else panic("every character was just decoded")
}

fn code_point(char: Char) -> Text { "U+{Int(char).hex(4).upper_ascii()}" }

fn malformed(at: Position, reason: Str) -> Problem {
  Problem { at, message: "malformed label: {reason}" }
}

type Line { number: Int, scanner: Scanner }

// The text is empty where the line has no word.
type Word { text: Text, at: Position }

fn Word.unexpected(self, expected: Str) -> Problem {
  var reason = "expected {expected}"
  if not @text.is_empty() { reason.add(", but found '{@text}'") }

  // A pasted no-break space, or a Cyrillic A, looks just like what was expected.
  if @text.char_list().first_where(char => Int(char) > 127) is some(char) {
    reason.add(", which has {code_point(char)}")
  }

  malformed(@at, reason)
}

// Skips blanks, and returns the position of what follows them.
fn Line.next_position(edit self) -> Position {
  @scanner.skip_while(blanks)
  Position { line: @number, column: @scanner.text_since(0).char_count() + 1 }
}

// Whether only blanks and a comment are left.
fn Line.is_finished(edit self) -> Bool {
  @scanner.skip_while(blanks)
  @scanner.is_at_end() or @scanner.rest.starts_with("#")
}

fn Line.eat(edit self, mark: Str) -> Bool {
  @scanner.skip_while(blanks)
  @scanner.eat(mark)
}

// A misplaced > is a word by itself, so that a message can quote it.
fn Line.word(edit self) -> Word {
  at = @next_position()
  Word { at, text: if @scanner.eat(">") { ">" } else { @scanner.eat_until_one_of(word_ends) } }
}

fn is_name(text: Str) -> Bool {
  not text.is_empty() and text.bytes.all(c => name_bytes.has(c))
}

fn Line.name(edit self) -> Mention {
  word = @word()
  if not is_name(word.text) {
    fail word.unexpected("a name made of A-Z, a-z, 0-9, - and _")
  }

  Mention { name: word.text, at: word.at }
}

fn is_dish(text: Str) -> Bool {
  (name, some(digits)) = dish_name.split(text) else return is_name(text)
  is_name(name) and digits.parse_digits(10) is not none
}

fn Line.dish(edit self) -> Mention {
  word = @word()
  if not is_dish(word.text) { fail word.unexpected("a dish such as A or A.2") }
  Mention { name: word.text, at: word.at }
}

// Reads one dish, or a batch's name and a range of its dishes.
fn Line.dishes(edit self) -> (Mention, Range?) {
  word = @word()
  if is_dish(word.text) { return (Mention { name: word.text, at: word.at }, none) }
  (name, numbers) = dish_name.split(word.text)
  if is_name(name) and numbers is some(text) and parse_range(text) is some(range) {
    return (Mention { name, at: word.at }, range)
  }

  fail word.unexpected("a dish such as A or A.2, or a range such as A.2-5, from 1 up to 999")
}

fn parse_range(text: Str) -> Range? {
  (left, right) = text.cut('-')
  (first, last) = (try parse_range_end(left), try parse_range_end(try right))
  if first <= last { Range { first, last } } else { none }
}

fn parse_range_end(digits: Str) -> BatchSize? {
  if digits.starts_with("0") { return none }
  BatchSize.of(try digits.parse_digits(10))
}

fn Word.batch_size(self) -> BatchSize? {
  BatchSize.of(try (try @text.strip_prefix("x")).parse_digits(10))
}

fn Line.date(edit self) -> Date {
  word = @word()
  Date.parse(word.text) else fail word.unexpected("a real date as YYYY-MM-DD")
}

// A founder needs its > too, so that a forgotten parent can't quietly cut a family in two.
fn Line.parent(edit self) -> Mention? {
  if @eat(">") { return none }
  parent = @dish()
  if not @eat(">") {
    fail @word().unexpected("PARENT>NAME, or >NAME for a founder")
  }

  parent
}

fn Line.transfer(edit self) -> Transfer {
  parent = @parent()
  made = @name()
  date = @date()
  var transfer = Transfer { parent, made, date }
  while not @is_finished() { transfer.add_mark(@word()) }
  transfer
}

fn Transfer.add_mark(edit self, mark: Word) {
  if mark.text == "iso" {
    if @is_isolation { fail malformed(mark.at, "iso is given twice") }
    @is_isolation = true
  } else {
    size = mark.batch_size() else fail mark.unexpected("iso, or a batch size from x1 to x999")
    if @batch_size is not none { fail malformed(mark.at, "the batch size is given twice") }
    @batch_size = size
  }
}

// The note needs its #, so that a second label on the line can't be taken for one.
fn Line.finding(edit self) -> Finding {
  dish = @dish()
  date = @date()
  if not @is_finished() {
    fail @word().unexpected("the end of the label, or # and a note")
  }

  Finding { dish, date, note: @scanner.rest.trim_prefix("#").trim() }
}

fn Line.removal(edit self) -> Removal {
  (dish, range) = @dishes()
  date = @date()
  if not @is_finished() { fail @word().unexpected("the end of the label") }
  Removal { dish, range, date }
}
