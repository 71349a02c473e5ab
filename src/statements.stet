// Reduces a statement to its shape, so that its runs with different values are ranked as one.
import ./tokens { Token }

const openers = ascii_set("([.")
const closers = ascii_set(",)[].;")

// Each value becomes a ?, and so does each list of values. Comments go, words are in lower case,
// and the spacing is always the same. Any text has a shape, since databases cut long statements
// short wherever they like.
pub fn shape(statement: Str) -> Text {
  var shaper = Shaper {}
  for token in tokens.read(statement) { shaper.add(token) }

  shaper.shaped.trim_suffix(";")
}

// If `shaped` ends in signs, `signs_start` is where they begin.
type Shaper { shaped: Text = "", signs_start: Size? = none }

fn Shaper.add(edit self, token: Token) {
  if token.kind == :value and @signs_start is some(start) { @shaped.truncate(start) }
  @signs_start = if token.kind == :sign { @signs_start else @shaped.size } else { none }

  if token.kind == :value and @shaped.ends_with("?,") {
    return @shaped.truncate(@shaped.size - ",".size)
  }

  if token.text == ")" and @shaped.ends_with("(?), (?") {
    return @shaped.truncate(@shaped.size - ", (?".size)
  }

  if needs_space(@shaped, token.text) { @shaped.push(' ') }
  @shaped.add(token.text)
}

fn needs_space(shaped: Str, token: Str) -> Bool {
  last = shaped.bytes.last() else return false
  not (openers.has(last) or closers.has(token[0]) or token == "::" or shaped.ends_with("::"))
}
