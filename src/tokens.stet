// Reads a statement a token at a time, and tells its values from the rest. Any text can be read,
// since databases cut long statements short wherever they like.
import scan { Scanner }

const digits = ascii_set("0123456789")
const decimal_chars = ascii_set("0123456789._")
const hex_chars = ascii_set("0123456789abcdef_")

// A sign is a + or a - with nothing before it to add to or subtract from. A / or a - that ends
// the statement may be half of a comment's mark.
pub type Kind = value | cut_string | sign | half_mark | other

// A value's text is a ?, which takes in any casts, and so is a cut string's. A word's is in lower
// case, unless it's quoted.
pub data Token { kind: Kind, text: Str }

// What the tokens so far say about the next one. The literal words are true, false and null.
table Context        | expects_operand: Bool | has_literal_words: Bool {
  before_operand     | true                  | true
  after_operand      | false                 | true
  after_as_is_or_not | true                  | false
  after_dot          | true                  | false
}

// Up to `signs_end` there are only the signs that were left over from the last operator. They
// aren't searched for an operator again, which would take quadratic time.
pub type Reader {
  statement: Str,
  scanner: Scanner,
  context: Context = :before_operand,
  phrase: Phrase = :start,
  signs_end: Size = 0,
}

// `lowered` is the statement in lower case, which tokens borrow so that none has to be allocated.
pub fn read(statement: Str, lowered: Str) -> Reader {
  require lowered.size == statement.size

  Reader { statement, scanner: scan.new(lowered) }
}

pub Reader is Iterator {
  fn next(edit self) -> Token? {
    first = try skip_gap(edit @scanner)
    if skip_literal(edit @scanner, first) is some(kind) { return @value(kind) }
    if first == '?' and @eat_placeholder() { return @value(:value) }
    if @eat_made_up_name() { return @value(:value) }

    text = if operator_chars.has(first) { @eat_operator() } else { @eat_other(first) }
    if @context.has_literal_words and text is "true" | "false" | "null" { return @value(:value) }

    if @scanner.is_at_end() and text is "/" | "-" { return Token { kind: :half_mark, text } }

    kind: Kind = if @context.expects_operand and text is "+" | "-" { :sign } else { :other }
    @context = @context.after(text)
    @phrase = phrase_after(@phrase, text)
    Token { kind, text }
  }
}

// Finishes a value whose literal or name has been read.
fn Reader.value(edit self, kind: Kind) -> Token {
  while skip_gap(edit @scanner) == ':' and attempt(edit @scanner, skip_cast) {}
  @context = :after_operand
  @phrase = phrase_after(@phrase, "?")
  Token { kind, text: "?" }
}

// A word that could be a column has to count as one, or n - 1 would be ranked with n + 1.
fn Context.after(self, token: Str) -> Context {
  if not is_in_word(Char(token[0])) {
    return match token[0] {
      '.' => :after_dot
      ')' | ']' | ';' | '"' | '`' => :after_operand
      else => :before_operand
    }
  }

  if self == :after_dot { return :after_operand }

  match token {
    "as" | "is" | "not" => :after_as_is_or_not
    "all" | "and" | "asymmetric" | "case" | "default" | "distinct" | "else" | "for" | "from"
      | "having" | "ilike" | "in" | "like" | "limit" | "offset" | "on" | "or" | "returning"
      | "select" | "symmetric" | "then" | "to" | "using" | "when" | "where" | "with" =>
        :before_operand

    // These aren't reserved, so they're columns wherever an operand is due.
    "between" if self != :before_operand => :before_operand
    "by" | "return" if self == :after_operand => :before_operand
    else => :after_operand
  }
}

// Keeps what `skip` consumed only if it returns true.
fn attempt(edit scanner: Scanner, skip: fn(edit Scanner) -> Bool) -> Bool {
  var ahead = scanner
  if not skip(edit ahead) { return false }
  scanner = ahead
  true
}

// ## Spaces and comments
// The scanner could skip these itself, but not as Postgres does.

const spaces = ascii_set(" \t\n\r\u{b}\u{c}")
const line_ends = ascii_set("\n\r")
const comment_marks = ascii_set("/*")

// Returns the first byte of the next token.
fn skip_gap(edit scanner: Scanner) -> u8? {
  loop {
    scanner.skip_while(spaces)
    first = try scanner.peek_byte()
    if first == '-' and scanner.eat("--") {
      _ = scanner.eat_until_one_of(line_ends)
    } else if first == '/' and scanner.eat("/*") {
      skip_block_comment(edit scanner)
    } else {
      return first
    }
  }
}

// These nest, and may be cut short. The first /* has been read.
fn skip_block_comment(edit scanner: Scanner) {
  var depth = 1
  while depth > 0 and not scanner.is_at_end() {
    _ = scanner.eat_until_one_of(comment_marks)
    if scanner.eat("/*") {
      depth += 1
    } else if scanner.eat("*/") {
      depth -= 1
    } else {
      _ = scanner.next()
    }
  }
}

fn eat_token(edit scanner: Scanner, token: Str) -> Bool {
  _ = skip_gap(edit scanner)
  scanner.eat(token)
}

// ## Operators

const operator_chars = ascii_set("+-*/<>=~!@#%^&|?")
const standard_operator_chars = ascii_set("+-*/<>=")
const before_placeholder = ascii_set("+-*/<>=%|")
const sign_chars = ascii_set("+-")

// Some drivers write ? for a value. Where an operand is due, only the geometric ?- and ?| are
// operators.
fn Reader.eat_placeholder(edit self) -> Bool {
  @context.expects_operand
    and @scanner.rest.first_bytes(3) is not "?- " | "?| "
    and @scanner.eat("?")
}

// As in Postgres, an operator is a run of its characters, and only ends in a sign if it has one
// that isn't standard SQL's. So a*-1 multiplies by -1, but #- is one operator.
fn Reader.eat_operator(edit self) -> Str {
  var operator = @scanner.rest.first_bytes(1)
  if @scanner.offset() >= @signs_end {
    run = operator_run(@scanner.rest)
    unsigned = run[..max(run.trim_end_chars(sign_chars).size, 1)]
    is_standard = unsigned == "!=" or unsigned.bytes.all(c => standard_operator_chars.has(c))
    operator = if is_standard { unsigned } else { run }
    @signs_end = @scanner.offset() + run.size
  }

  _ = @scanner.eat(operator)
  operator
}

// The operator characters that `text` starts with, up to any comment or placeholder.
fn operator_run(text: Str) -> Str {
  var size = 1
  while text.get(size) is some(c) and operator_chars.has(c) {
    if text[size..].first_bytes(2) is "--" | "/*" { break }
    if c == '?' and before_placeholder.has(text[size - 1]) { break }
    size += 1
  }

  text[..size]
}

// ## Names and punctuation

fn Reader.eat_other(edit self, first: u8) -> Str {
  start = @scanner.offset()
  if first == '"' or first == '`' {
    _ = eat_quoted_name(edit @scanner, first)
    return @statement[start..@scanner.offset()]
  }

  if @scanner.eat_chars_while(is_in_word).is_empty()
      and not @scanner.eat("::")
      and not @scanner.eat(":=") {
    _ = @scanner.next()
  }

  @scanner.text_since(start)
}

fn eat_quoted_name(edit scanner: Scanner, quote: Ascii) -> Str {
  start = scanner.offset()
  while scanner.peek_byte() == quote {  // A doubled quote stands for one in the name.
    _ = scanner.next()
    _ = scanner.eat_until(quote)
    _ = scanner.next()
  }

  scanner.text_since(start)
}

fn is_in_word(c: Char) -> Bool { c is 'a'..='z' | '0'..='9' | '_' | '$' or Int(c) > 127 }

// ## Made-up names
// A savepoint's, a cursor's or a prepared statement's name is a value if it has a digit in it.

// How far a command's tokens have come toward such a name.
table Phrase    | may_end_in_name: Bool {
  unrelated     | false
  start         | false
  rollback      | false
  condition     | false
  current       | false
  release       | true
  deallocate    | true
  fetch         | true
  declare       | true
  inner_declare | true
  before_name   | true
}

// Most of these words aren't reserved, so past a command's start they may be tables or columns.
table phrase_after(phrase: Phrase, token: Str) -> Phrase {
  _           | ";"                                 => :start
  :start      | "savepoint" or "close" or "prepare" => :before_name
  :start      | "release"                           => :release
  :release    | "savepoint"                         => :before_name
  :start      | "rollback"                          => :rollback
  :rollback   | "work" or "transaction"             => :rollback
  :rollback   | "to"                                => :release
  :start      | "deallocate"                        => :deallocate
  :deallocate | "prepare"                           => :before_name
  :start      | "fetch" or "move"                   => :fetch
  :fetch      | "next" or "prior"                   => :fetch
  :fetch      | "first" or "last"                   => :fetch
  :fetch      | "absolute" or "relative"            => :fetch
  :fetch      | "forward" or "backward"             => :fetch
  :fetch      | "all" or "?" or "+" or "-"          => :fetch
  :fetch      | "from" or "in"                      => :before_name
  :start      | "declare"                           => :declare
  _           | "declare"                           => :inner_declare
  _           | "where"                             => :condition
  :condition  | "current"                           => :current
  :current    | "of"                                => :before_name
  _           | _                                   => :unrelated
}

fn Reader.eat_made_up_name(edit self) -> Bool {
  phrase = @phrase
  phrase.may_end_in_name and attempt(edit @scanner, ahead => {
    _ = ahead.eat("u&")
    name = if ahead.peek_byte() == '`' {
      eat_quoted_name(edit ahead, '`')
    } else {
      eat_name(edit ahead)
    }

    name.find_in(digits) is not none and phrase.can_go_on_with(ahead)
  })
}

const cursor_words: List<Str> = ["binary", "asensitive", "insensitive", "no", "scroll", "cursor"]

// Whether what follows the name fits the phrase too.
fn Phrase.can_go_on_with(self, take rest: Scanner) -> Bool {
  // In PL/pgSQL, `release t1%rowtype` and `close t1.a%type` declare variables, and name a table.
  if self is not :declare | :inner_declare { return skip_gap(edit rest) is not some('%' | '.') }

  loop {
    word = eat_name(edit rest)
    if word == "cursor" { return true }

    // An inner DECLARE may follow EXPLAIN, but without its CURSOR it may be a table with an alias.
    if rest.is_at_end() {
      return self == :declare and cursor_words.any(each => each.starts_with(word))
    }

    if not cursor_words.has(word) { return false }
  }
}

// ## Literals

// Skips a string, a number or a parameter such as $1, and returns none if none comes next.
fn skip_literal(edit scanner: Scanner, first: u8) -> Kind? {
  var ahead = scanner, kind = Kind.value
  _ = ahead.next()
  match first {
    '0'..='9' => skip_number(edit ahead)
    '.' => {
      if ahead.eat_while(digits).is_empty() { return none }
      skip_number(edit ahead)
    }
    '\'' => kind = skip_string(edit ahead, has_escapes: false)
    'b' | 'e' | 'n' | 'u' | 'x' => {
      if not ahead.eat(if first == 'u' { "&'" } else { "'" }) { return none }
      kind = skip_string(edit ahead, has_escapes: first == 'e')
    }
    '$' => if ahead.eat_while(digits).is_empty() { return none }
    else => return none
  }

  scanner = ahead
  kind
}

// This takes in 0x1F, 2.5 and 1e-3, even if they're cut short, but not a word that touches them.
// The first digit has been read.
fn skip_number(edit scanner: Scanner) {
  scanner.skip_while(decimal_chars)
  _ = attempt(edit scanner, ahead => {
    letter = ahead.next() else return false
    rest = match letter {
      'x' => ahead.eat_while(hex_chars)
      'b' | 'o' => ahead.eat_while(decimal_chars)
      'e' => {
        _ = ahead.eat("-") or ahead.eat("+")
        ahead.eat_while(digits)
      }
      else => return false
    }

    not rest.is_empty() or ahead.is_at_end()
  })
}

fn skip_string(edit scanner: Scanner, has_escapes: Bool) -> Kind {
  while scanner.next() is some(c) {
    if c == '\\' and has_escapes { _ = scanner.next() }
    if c == '\'' and not scanner.eat("'") { return :value }
  }

  :cut_string
}

// ## Casts

// Skips a :: and its type, which may be as long as timestamp(3) with time zone[].
fn skip_cast(edit scanner: Scanner) -> Bool {
  if not eat_token(edit scanner, "::") { return false }

  var name = eat_name(edit scanner)
  while eat_token(edit scanner, ".") { name = eat_name(edit scanner) }
  if name.is_empty() { return false }

  skip_modifiers(edit scanner)
  while attempt(edit scanner, ahead => skip_type_words(edit ahead, name)) {
    skip_modifiers(edit scanner)
  }

  true
}

// Skips the next of the words that can go on from a type's first. Any other word isn't the type's.
fn skip_type_words(edit scanner: Scanner, name: Str) -> Bool {
  match (name, eat_name(edit scanner)) {
    (_, "array") | ("double", "precision") => true
    ("national", "char" | "character") => true
    ("bit" | "char" | "character" | "national" | "nchar", "varying") => true
    ("interval", "year" | "month" | "day" | "hour" | "minute" | "second" | "to") => true
    ("time" | "timestamp", "with" | "without") =>
      eat_name(edit scanner) == "time" and eat_name(edit scanner) == "zone"
    else => false
  }
}

// Skips the (10, 2) of a numeric, or the [3][] of an array, even if they're cut short.
fn skip_modifiers(edit scanner: Scanner) {
  while attempt(edit scanner, ahead => {
    if eat_token(edit ahead, "[") {
      _ = skip_gap(edit ahead)
      ahead.skip_while(digits)
      return eat_token(edit ahead, "]") or ahead.is_at_end()
    }

    if not eat_token(edit ahead, "(") { return false }
    while not eat_name(edit ahead).is_empty()
      or eat_token(edit ahead, ",")
      or eat_token(edit ahead, "-") {}
    eat_token(edit ahead, ")") or ahead.is_at_end()
  }) {}
}

// This is empty if no name comes next.
fn eat_name(edit scanner: Scanner) -> Str {
  if skip_gap(edit scanner) == '"' { return eat_quoted_name(edit scanner, '"') }
  scanner.eat_chars_while(is_in_word)
}
