// The slow model's reader, which is written from the notation in README.md. It splits a line into
// tokens and then looks at their order, and shares no code with the program.

// The text is empty for the token that ends a line.
pub data Token { text: Text, line: Int, column: Int }

// Dates stay as they were written, since YYYY-MM-DD sorts as text does.
pub data Transfer { parent: Token?, made: Token, date: Text, batch_size: Int?, is_isolation: Bool }
pub data Finding { dish: Token, date: Text, note: Text }
pub data Removal { word: Token, dishes: List<Text>, date: Text }

pub data Labels {
  transfers: List<Transfer> = [],
  findings: List<Finding> = [],
  removals: List<Removal> = [],
  malformed: List<Token> = [],  // The first token that doesn't fit, on each line that has one.
}

pub fn read(file: [u8]) -> Labels {
  var labels = Labels {}
  for index, line in (file.strip_prefix("\u{feff}") else file).split('\n').list() {
    labels.add(line.strip_suffix("\r") else line, index + 1) catch token {
      labels.malformed.push(token)
    }
  }

  labels
}

fn Labels.add(edit self, bytes: [u8], line: Int) {
  (label, comment) = plain_text(bytes, line).cut('#')
  tokens = tokens_of(label, line)
  match tokens[0].text {
    "" => {}
    "!" => @findings.push(finding(tokens[1..], (comment else "").trim()))
    "~" => @removals.push(removal(tokens[1..]))
    ">" => @transfers.push(transfer(none, tokens[1..]))
    else => {
      parent = tokens[0].checked(is_dish)
      _ = tokens[1].checked(text => text == ">")
      @transfers.push(transfer(parent, tokens[2..]))
    }
  }
}

fn plain_text(bytes: [u8], line: Int) -> Text {
  var size = bytes.size
  while not is_plain_text(bytes[..size]) { size -= 1 }
  text = bytes[..size].utf8_lossy()
  if size < bytes.size { fail Token { text: "", line, column: text.char_count() + 1 } }
  text
}

fn is_plain_text(bytes: [u8]) -> Bool {
  bytes.utf8() is some(text) and text.char_list().all(char => not is_forbidden(Int(char)))
}

table is_forbidden(code_point: Int) -> Bool {
  0x00..=0x08 or 0x0a..=0x1f or 0x7f..=0x9f => true  // Control characters, other than the tab.
  0x2028 or 0x2029                          => true  // The line and paragraph separators.
  0x061c or 0x200e or 0x200f                => true  // Marks of the direction of text,
  0x202a..=0x202e or 0x2066..=0x2069        => true  // and changes to it.
  0x10fe80..=0x10feff                       => true  // Private codes that stand for invalid bytes.
  else                                      => false
}

fn tokens_of(label: Str, line: Int) -> List<Token> {
  var tokens = List<Token>(), is_in_word = false
  for index, char in label.char_list() {
    is_mark = char == '>' or (char is '!' | '~' and tokens.is_empty())
    if char is ' ' | '\t' {
      is_in_word = false
    } else if is_in_word and not is_mark {
      tokens[tokens.size - 1].text.push_char(char)
    } else {
      tokens.push(Token { text: "{char}", line, column: index + 1 })
      is_in_word = not is_mark
    }
  }

  tokens + [Token { text: "", line, column: label.char_count() + 1 }]
}

fn Token.checked(self, fits: fn(Str) -> Bool) -> Token {
  if not fits(@text) { fail self }
  self
}

fn finding(tokens: [Token], note: Str) -> Finding {
  dish = tokens[0].checked(is_dish)
  date = tokens[1].checked(is_date).text
  _ = tokens[2].checked(text => text.is_empty())
  Finding { dish, date, note }
}

fn removal(tokens: [Token]) -> Removal {
  word = tokens[0].checked(text => not dishes_in(text).is_empty())
  date = tokens[1].checked(is_date).text
  _ = tokens[2].checked(text => text.is_empty())
  Removal { word, dishes: dishes_in(word.text), date }
}

// Every way to write an end of a range, in order.
const range_ends: List<Text> = List.filled_by(999, index => "{index + 1}")

// This is empty if the word is neither a dish nor a range.
fn dishes_in(word: Str) -> List<Text> {
  if is_dish(word) { return [word] }
  [name, numbers] = word.split('.').list() else return []
  [some(first), some(last)] = numbers.split('-').map(end => range_ends.find(end)) else return []
  if not is_name(name) or first > last { return [] }
  range_ends[first..last + 1].map(end => "{name}.{end}")
}

fn transfer(parent: Token?, tokens: [Token]) -> Transfer {
  made = tokens[0].checked(is_name)
  date = tokens[1].checked(is_date).text
  var batch_size: Int? = none, is_isolation = false
  for mark in tokens[2..tokens.size - 1] {
    if mark.text == "iso" and not is_isolation {
      is_isolation = true
    } else if size_in(mark.text) is some(size) and 1 <= size <= 999 and batch_size is none {
      batch_size = size
    } else {
      fail mark
    }
  }

  Transfer { parent, made, date, batch_size, is_isolation }
}

fn number(text: Str) -> Int? {
  if text.bytes.all(c => c.is_digit()) { text.to_int() } else { none }
}

fn size_in(mark: Str) -> Int? { number(try mark.strip_prefix("x")) }

fn is_name(text: Str) -> Bool {
  text.size > 0 and text.bytes.all(c => c.is_letter() or c.is_digit() or c is '-' | '_')
}

fn is_dish(text: Str) -> Bool {
  match text.split('.').list() {
    [name] => is_name(name)
    [name, digits] => is_name(name) and number(digits) is not none
    else => false
  }
}

fn is_date(text: Str) -> Bool {
  parts = text.split('-').list()
  if parts.map(part => part.size) != [4, 2, 2] { return false }
  [year, month, day] = parts.filter_map(number) else return false
  is_leap_year = year % 400 == 0 or (year % 4 == 0 and year % 100 != 0)
  lengths = [31, if is_leap_year { 29 } else { 28 }, 31, 30, 31, 30, 31, 31, 30, 31, 30, 31]
  1 <= month <= 12 and 1 <= day <= lengths[month - 1]
}
