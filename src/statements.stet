// Reduces a statement to its shape, so that its runs with different values are ranked as one.
import scan { Scanner }

const comments = scan.Comments { line: "--", open: "/*", close: "*/" }
const digits = ascii_set("0123456789")
const operator_chars = ascii_set("<>=!|&~:")
const openers = ascii_set("([.")
const closers = ascii_set(",)[].;")
const before_value = ascii_set("([,=<>+-*/")

// Each value becomes a ?, and so does each list of values. Comments go, words are in lower case,
// and the spacing is always the same. Any text has a shape, since databases cut long statements
// short wherever they like.
pub fn shape(statement: Str) -> Text {
  var scanner = scan.new(statement, comments), shaped = ""
  while scanner.skip_to_token() is some(first) {
    if scanner.eat(comments.open) { break }  // The scanner only leaves a comment that never ends.
    token = next_token(edit scanner, first)
    add_token(edit shaped, token)
  }

  shaped.trim_suffix(";")
}

fn next_token(edit scanner: Scanner, first: u8) -> Text {
  start = scanner.offset()
  if skip_value(edit scanner, first) { return "?" }

  if first == '"' or first == '`' {
    // A quoted name keeps its case.
    _ = scanner.next()
    _ = scanner.eat_until(first)
    _ = scanner.next()
    return scanner.text_since(start)
  }

  if scanner.eat_while(operator_chars).is_empty()
      and scanner.eat_chars_while(is_in_word).is_empty() {
    _ = scanner.next()
  }

  scanner.text_since(start).lower_ascii()
}

fn is_in_word(c: Char) -> Bool {
  c is 'a'..='z' | 'A'..='Z' | '0'..='9' | '_' | '$' or Int(c) > 127
}

// Skips a string, a number or a parameter such as $1, and returns false if none comes next.
fn skip_value(edit scanner: Scanner, first: u8) -> Bool {
  var ahead = scanner
  _ = ahead.next()
  match first.lower_ascii() {
    '0'..='9' => skip_number(edit ahead)
    '\'' => skip_string(edit ahead, has_escapes: false)
    'b' | 'e' | 'n' | 'x' => {
      if not ahead.eat("'") { return false }
      skip_string(edit ahead, has_escapes: first.lower_ascii() == 'e')
    }
    '$' => if ahead.eat_while(digits).is_empty() { return false }
    else => return false
  }

  scanner = ahead
  true
}

// This takes in 0x1F, 2.5 and 1e-3.
fn skip_number(edit scanner: Scanner) {
  has_exponent =
    scanner.eat_chars_while(c => c == '.' or is_in_word(c)).lower_ascii().ends_with("e")
  if has_exponent and (scanner.eat("-") or scanner.eat("+")) { scanner.skip_while(digits) }
}

fn skip_string(edit scanner: Scanner, has_escapes: Bool) {
  while scanner.next() is some(c) {
    if c == '\\' and has_escapes { _ = scanner.next() }
    if c == '\'' and not scanner.eat("'") { return }
  }
}

fn add_token(edit shaped: Text, token: Str) {
  if token == "?" {
    // A minus sign that can't be a subtraction is part of the value.
    if shaped.strip_suffix("-") is some(before) and expects_value(before.trim_end()) {
      shaped.truncate(before.trim_end().size)
    }

    if shaped.ends_with("?,") { return shaped.truncate(shaped.size - ",".size) }
  }

  if token == ")" and shaped.ends_with("(?), (?") {
    return shaped.truncate(shaped.size - ", (?".size)
  }

  if needs_space(shaped, token) { shaped.push(' ') }
  shaped.add(token)
}

fn needs_space(shaped: Str, token: Str) -> Bool {
  last = shaped.bytes.last() else return false
  not (openers.has(last) or closers.has(token[0]) or token == "::" or shaped.ends_with("::"))
}

fn expects_value(shaped: Str) -> Bool {
  shaped.bytes.last() is some(last) and before_value.has(last)
}
