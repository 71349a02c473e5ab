// Reduces a statement to its shape, so that its runs with different values are ranked as one.
import ./tokens { Token }

const openers = ascii_set("([.")
const closers = ascii_set(",)[].;")

// Each value becomes a ?, and so does each list of values. Neighboring rows or branches that are
// then alike become one. Comments go, words are in lower case, and the spacing is always the same.
// Any text has a shape, since databases cut long statements short wherever they like.
pub fn shape(statement: Str) -> Text {
  if is_autovacuum_job(statement) { return statement }

  lowered = statement.lower_ascii()
  var shaper = Shaper {}
  for token in tokens.read(statement, lowered) { shaper.add(token) }
  shaper.finish()

  shaper.shaped.trim_suffix(";")
}

// That isn't SQL. It has no values, and its table isn't quoted, whatever the name.
fn is_autovacuum_job(statement: Str) -> Bool {
  statement.starts_with("autovacuum: VACUUM ") or statement.starts_with("autovacuum: ANALYZE ")
}

type Shaper {
  shaped: Text = "",
  last: Token = Token { kind: :other, text: "" },
  signs_start: Size? = none,   // Where the signs begin, if `shaped` ends in some.
  depth: Int = 0,              // How many brackets are open.
  lists: List<OpenList> = [],  // Each is inside the one before it.
}

// Postgres can't parse a statement that's nested this deep. Lists inside so many others are shaped
// like any other text, since keeping track of millions would take all of a request's memory.
const max_open_lists = 10_000

// The rows after VALUES, the items of IN (…) or ARRAY[…], or the branches of a CASE. What comes
// before a CASE's first WHEN is an item too.
table ListKind | separator: Str {
  rows         | ","
  in_list      | ","
  array        | ","
  branches     | ""
}

// Its items meet at `depth`. Its last whole item, if it has one, runs in the shape from
// `previous_start` up to the separator before `item_start`.
type OpenList {
  kind: ListKind,
  depth: Int,
  previous_start: Size,
  item_start: Size,
  is_plain: Bool = true,  // Whether each of its whole items is a value or a row.
}

fn Shaper.add(edit self, take token: Token) {
  if token.kind == :half_mark and @cut_list() is not none { return }
  if token.text == "?" and @signs_start is some(start) { @shaped.truncate(start) }
  if @last.text == "default" and token.text is "," | ")" { @take_default_for_value() }
  @advance_lists(token.text)
  @signs_start = if token.kind == :sign { @signs_start else @shaped.size } else { none }

  if token.text is "(" | "[" { @depth += 1 }
  if token.text is ")" | "]" { @depth -= 1 }
  @write(token.text)

  if list_opened_by(@last.text, token.text) is some(kind) and @lists.size < max_open_lists {
    start = @shaped.size
    @lists.push(OpenList { kind, depth: @depth, previous_start: start, item_start: start })
  }

  @last = token
}

fn Shaper.write(edit self, token: Str) {
  // A list drops its own repeats. Anywhere else, only plain values are repeats.
  if @own_list() is none {
    if token == "?" and @shaped.ends_with("?,") { return @shaped.truncate(@shaped.size - ",".size) }
    if token == ")" and @shaped.ends_with("(?), (?") {
      return @shaped.truncate(@shaped.size - ", (?".size)
    }
  }

  if needs_space(@shaped, token) { @shaped.push(' ') }
  @shaped.add(token)
}

fn needs_space(shaped: Str, token: Str) -> Bool {
  last = shaped.bytes.last() else return false
  not (openers.has(last) or closers.has(token[0]) or token == "::" or shaped.ends_with("::"))
}

// ## Lists

fn list_opened_by(last_token: Str, token: Str) -> ListKind? {
  match (last_token, token) {
    (_, "values") => :rows
    ("in", "(") => :in_list
    ("array", "[") => :array
    (_, "case") if not is_before_name(last_token) => :branches
    else => none
  }
}

// After these, even CASE, WHEN, ELSE and END are names.
fn is_before_name(token: Str) -> Bool { token is "." | "as" }

// The list that a comma or a WHEN here would belong to.
fn Shaper.own_list(self) -> OpenList? {
  list = try @lists.last()
  if list.depth == @depth { list } else { none }
}

fn Shaper.item(self, list: OpenList) -> Str { @shaped[list.item_start..].trim_start() }

fn OpenList.previous_end(self) -> Int { @item_start - @kind.separator.size }

fn Shaper.previous_item(self, list: OpenList) -> Str? {
  if list.previous_start == list.item_start { return none }
  @shaped[list.previous_start..list.previous_end()].trim_start()
}

// Ends the items and the lists that end at the token that's about to be written.
fn Shaper.advance_lists(edit self, token: Str) {
  while @own_list() is some(list) {
    if list.kind == :branches and is_before_name(@last.text) and token is "when" | "else" | "end" {
      return
    }

    if @goes_on(list, token) {
      if token == "," or (list.kind == :branches and token is "when" | "else") { @end_item(list) }
      return
    }

    if list.kind == :array and token == "]" and @last.text == "[" { @shaped.add("?") }
    _ = @drop_repeat(list)
    _ = @lists.pop()
    if list.kind == :branches and token == "end" { return }  // An outer CASE has its own END.
  }
}

fn Shaper.goes_on(self, list: OpenList, token: Str) -> Bool {
  match list.kind {
    :rows => token == if list.item_start == @shaped.size { "(" } else { "," }
    :in_list | :array => token is not ")" | "]" | "select" | "values"

    // There's no END if the CASE was only a column's label, as in (SELECT a case).
    :branches => token is not "end" | ")" | "]" | "," | ";"
  }
}

fn Shaper.end_item(edit self, list: OpenList) {
  is_plain = list.is_plain and (@item(list) == "?" or is_row(@item(list)))
  previous_start = if @drop_repeat(list) { list.previous_start } else { list.item_start }
  @lists[@lists.size - 1] = OpenList {
    ..list,
    is_plain,
    previous_start,
    item_start: @shaped.size + list.kind.separator.size,
  }
}

// Drops the item if it's a branch or a row or holds a value, and the one before has the same shape.
fn Shaper.drop_repeat(edit self, list: OpenList) -> Bool {
  item = @item(list)
  is_repeat =
    @previous_item(list) == item and (list.kind == :branches or is_row(item) or item.has('?'))
  if is_repeat { @shaped.truncate(list.previous_end()) }
  is_repeat
}

fn is_row(item: Str) -> Bool { item.starts_with("(") and not item.starts_with("(select ") }

// The shape ends in a DEFAULT, which is a value if it's a whole item of a row after VALUES.
fn Shaper.take_default_for_value(edit self) {
  is_in_row = @lists.last() is some(list) and list.kind == :rows and @depth == list.depth + 1
  before = @shaped.trim_suffix("default").trim_end()
  if is_in_row and before.last_bytes(1) is "(" | "," {
    @shaped.truncate(before.size)
    @write("?")
  }
}

// ## The end of the statement

fn Shaper.finish(edit self) {
  @close_cut_list()

  // That list may have been the end of a branch. Any CASE in the item that it lost is gone.
  open_case = @lists.last_where(list => list.kind == :branches and list.item_start <= @shaped.size)
  if open_case is some(list) { _ = @drop_repeat(list) }
}

// The VALUES list or IN list of values that could be closed if the statement ended here. If there's
// a choice it's the outermost, whose last item has the others in it.
fn Shaper.cut_list(self) -> OpenList? {
  @lists.first_where(list => @ends_in_whole_item(list) or @ends_in_cut_item(list))
}

// Closes that list after its last whole item.
fn Shaper.close_cut_list(edit self) {
  list = @cut_list() else {
    if @own_list() is some(innermost) { _ = @drop_repeat(innermost) }
    return
  }

  if @ends_in_whole_item(list) {
    _ = @drop_repeat(list)
  } else {
    @shaped.truncate(list.previous_end())
  }

  if list.kind == :in_list { @shaped.push(')') }
}

fn Shaper.ends_in_whole_item(self, list: OpenList) -> Bool {
  item = @item(list)
  is_whole = if item == "?" { @last.kind == :value } else { is_row(item) and @last.text == ")" }
  list.depth == @depth and is_whole and list.can_close_after(item)
}

fn Shaper.ends_in_cut_item(self, list: OpenList) -> Bool {
  previous = @previous_item(list) else return false
  item = @item(list)
  list.can_close_after(previous)
    and (could_begin_value(item) or (is_row(previous) and is_row(item)))
}

fn OpenList.can_close_after(self, item: Str) -> Bool {
  match @kind {
    :rows => true
    :in_list => @is_plain and item.has('?')
    :array | :branches => false
  }
}

const sign_chars = ascii_set("+- ")
const type_word_chars = ascii_set("abcdefghijklmnopqrstuvwxyz: ")
const value_starts: List<Str> = ["true", "false", "null", "$", ".", "b", "e", "u &", "x"]

// Whether this could be the shape of a value that was cut short. If it couldn't, the list has a
// column or an operator in it that mustn't be dropped.
fn could_begin_value(item: Str) -> Bool {
  rest = item.trim_start_chars(sign_chars)
  if rest.strip_prefix("?") is some(cast) {
    return cast.starts_with("::") or cast.trim_start_chars(type_word_chars).is_empty()
  }

  value_starts.any(start => start.starts_with(rest))
}
