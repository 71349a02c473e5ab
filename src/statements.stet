// Reduces a statement to its shape, so that its runs with different values are ranked as one.
import ./tokens { Token }

const openers = ascii_set("([.")
const closers = ascii_set(",)[].;")

// In SQL, each value becomes a ?, and so does each list of values. Neighboring rows or branches
// that are then alike become one. Comments go, words are in lower case, and the spacing is always
// the same. Autovacuum's VACUUM or ANALYZE is its own shape. Any text has a shape, since databases
// cut long statements short wherever they like.
pub fn shape(statement: Str) -> Text {
  if is_autovacuum_job(statement) { return statement }

  lowered = statement.lower_ascii()
  var shaper = Shaper {}
  for token in tokens.read(statement, lowered) { shaper.add(token) }
  shaper.finish()

  shaper.shaped.trim_suffix(";")
}

// That isn't SQL. It has no values, and its table isn't quoted, whatever the name.
fn is_autovacuum_job(statement: Str) -> Bool {
  statement.starts_with("autovacuum: VACUUM ") or statement.starts_with("autovacuum: ANALYZE ")
}

type Shaper {
  shaped: Text = "",
  last: Token = Token { kind: :other, text: "" },
  undecided: Undecided = :nothing,
  depth: Int = 0,              // How many brackets are open.
  lists: List<OpenList> = [],  // Each is inside the one before it.
}

// An ending of `shaped` that the next token may turn into a value, and the offset where it starts.
type Undecided =
  | nothing
  // Signs are part of a value that follows them, and operators before anything else.
  | signs(Size)
  // A DEFAULT that begins an item of a row after VALUES is a value if it's all of that item.
  | default_in_row(Size)

// Postgres can't parse a statement that's nested this deep. Lists inside so many others are shaped
// like any other text, since keeping track of millions would take all of a request's memory.
const max_open_lists = 10_000

// The rows after VALUES, the items of IN (…) or ARRAY[…], or the branches of a CASE. What comes
// before a CASE's first WHEN is an item too.
table ListKind | separator: Str {
  rows         | ","
  in_list      | ","
  array        | ","
  branches     | ""
}

// Its items meet at `depth`. Its last whole item, if it has one, runs in the shape from
// `previous_start` up to the separator before `item_start`.
type OpenList {
  kind: ListKind,
  depth: Int,
  previous_start: Size,
  item_start: Size,
  is_plain: Bool = true,  // Whether each of its whole items is a value or a row.
}

// A statement may have millions of tokens, which is why two of these steps are inline.
fn Shaper.add(edit self, take token: Token) {
  if @is_cut_comment(token) { return }

  @decide(token.text)
  @advance_lists(token.text)
  @undecided = @undecided_with(token)
  @write(token)
}

// In a list that can be closed, a last / or - is taken for a comment that was cut as it began. If
// it were written, it would look like an operator, and keep the list open.
fn Shaper.is_cut_comment(self, token: Token) -> Bool {
  token.kind == :half_mark and @cut_list() is not none
}

fn Shaper.decide(edit self, next_token: Str) {
  match @undecided {
    :signs(start) => if next_token == "?" { @shaped.truncate(start) }
    :default_in_row(start) => if next_token is "," | ")" {
      @shaped.truncate(start)
      @write(Token { kind: :value, text: "?" })
    }
    :nothing => {}
  }
}

// What will be undecided once this token has been written.
fn Shaper.undecided_with(self, token: Token) -> Undecided {
  if token.kind == :sign {
    return if @undecided is :signs(start) { :signs(start) } else { :signs(@shaped.size) }
  }

  if token.text == "default" and @is_at_item_of_row() { return :default_in_row(@shaped.size) }
  :nothing
}

inline fn Shaper.write(edit self, take token: Token) {
  if needs_space(@shaped, token.text) { @shaped.push(' ') }
  @shaped.add(token.text)
  match token.text {
    "(" | "[" => @depth += 1
    ")" | "]" => @depth -= 1
    else => {}
  }

  if token.text is "?" | ")" {
    // A list's repeats are dropped as its items end. Elsewhere, it's as a value or a row ends.
    if @own_list() is none { _ = @drop_repeat(none) }
  } else if list_opened_by(@last.text, token.text) is some(kind) and @lists.size < max_open_lists {
    start = @shaped.size
    @lists.push(OpenList { kind, depth: @depth, previous_start: start, item_start: start })
  }

  @last = token
}

fn needs_space(shaped: Str, token: Str) -> Bool {
  last = shaped.bytes.last() else return false
  not (openers.has(last) or closers.has(token[0]) or token == "::" or shaped.ends_with("::"))
}

// ## Lists

fn list_opened_by(last_token: Str, token: Str) -> ListKind? {
  match (last_token, token) {
    (_, "values") => :rows
    ("in", "(") => :in_list
    ("array", "[") => :array
    (_, "case") if not is_before_name(last_token) => :branches
    else => none
  }
}

// After these, even CASE, WHEN, ELSE and END are names.
fn is_before_name(token: Str) -> Bool { token is "." | "as" }

// The list that a comma or a WHEN here would belong to.
fn Shaper.own_list(self) -> OpenList? {
  list = try @lists.last()
  if list.depth == @depth { list } else { none }
}

// Whether an item of a row after VALUES would begin here.
fn Shaper.is_at_item_of_row(self) -> Bool {
  list = @lists.last() else return false
  list.kind == :rows and @depth == list.depth + 1 and @last.text is "(" | ","
}

fn Shaper.item(self, list: OpenList) -> Str { @shaped[list.item_start..].trim_start() }

fn OpenList.previous_end(self) -> Int { @item_start - @kind.separator.size }

fn Shaper.previous_item(self, list: OpenList) -> Str? {
  if list.previous_start == list.item_start { return none }
  @shaped[list.previous_start..list.previous_end()].trim_start()
}

// What a token does to the list that it's directly in. One that `leaves` a list is then directly in
// whatever that list was in, but an END `closes` just its own CASE.
type Effect = goes_on | ends_item | leaves | closes

// A CASE has no END if it was only a column's label, as in (SELECT a case).
table effect_of(kind: ListKind, token: Str, is_item_empty: Bool, is_name: Bool) -> Effect {
  :rows              | "("                                | true  | _     => :goes_on
  :rows              | ","                                | false | _     => :ends_item
  :rows              | _                                  | _     | _     => :leaves
  :in_list or :array | ","                                | _     | _     => :ends_item
  :in_list or :array | ")" or "]" or "select" or "values" | _     | _     => :leaves
  :branches          | "when" or "else"                   | _     | false => :ends_item
  :branches          | "end"                              | _     | false => :closes
  :branches          | ")" or "]" or "," or ";"           | _     | _     => :leaves
  _                  | _                                  | _     | _     => :goes_on
}

// Ends the items and the lists that end at the token that's about to be written.
inline fn Shaper.advance_lists(edit self, token: Str) {
  while @own_list() is some(list) {
    match effect_of(list.kind, token, list.item_start == @shaped.size, is_before_name(@last.text)) {
      :goes_on => return
      :ends_item => return @end_item(list)
      :leaves => @end_list(list, token)
      :closes => return @end_list(list, token)
    }
  }
}

fn Shaper.end_list(edit self, list: OpenList, token: Str) {
  // An empty array is ranked with a full one.
  if list.kind == :array and token == "]" and @last.text == "[" { @shaped.add("?") }
  _ = @drop_repeat(list)
  _ = @lists.pop()
}

fn Shaper.end_item(edit self, list: OpenList) {
  is_plain = list.is_plain and (@item(list) == "?" or is_row(@item(list)))
  previous_start = if @drop_repeat(list) { list.previous_start } else { list.item_start }
  @lists[@lists.size - 1] = OpenList {
    ..list,
    is_plain,
    previous_start,
    item_start: @shaped.size + list.kind.separator.size,
  }
}

fn is_row(item: Str) -> Bool { item.starts_with("(") and not item.starts_with("(select ") }

// ## Repeats

// Drops what was just written, along with its separator, if it repeats what's before it. That's an
// item of the list, or else a value that isn't directly in any.
fn Shaper.drop_repeat(edit self, list: OpenList?) -> Bool {
  start = if list is some(open) { @repeated_item_start(open) } else { @repeated_value_start() }
  @shaped.truncate(start else return false)
  true
}

// An item can be a repeat if it's a branch or a row, or holds a value.
fn Shaper.repeated_item_start(self, list: OpenList) -> Int? {
  item = @item(list)
  is_repeat =
    @previous_item(list) == item and (list.kind == :branches or is_row(item) or item.has('?'))
  if is_repeat { list.previous_end() } else { none }
}

// Other commas may separate anything, so only a plain value, or a row of those, can be a repeat.
fn Shaper.repeated_value_start(self) -> Int? {
  if @shaped.ends_with("?, ?") { return @shaped.size - ", ?".size }
  if @shaped.ends_with("(?), (?)") { return @shaped.size - ", (?)".size }
  none
}

// ## The end of the statement

fn Shaper.finish(edit self) {
  @close_cut_list()

  // That list may have been the end of a branch. Any CASE in the item that it lost is gone.
  open_case = @lists.last_where(list => list.kind == :branches and list.item_start <= @shaped.size)
  if open_case is some(list) { _ = @drop_repeat(list) }
}

// The VALUES list or IN list of values that could be closed if the statement ended here. If there's
// a choice it's the outermost, whose last item has the others in it.
fn Shaper.cut_list(self) -> OpenList? {
  @lists.first_where(list => @ends_in_whole_item(list) or @ends_in_cut_item(list))
}

// Closes that list after its last whole item.
fn Shaper.close_cut_list(edit self) {
  list = @cut_list() else {
    if @own_list() is some(innermost) { _ = @drop_repeat(innermost) }
    return
  }

  if @ends_in_whole_item(list) {
    _ = @drop_repeat(list)
  } else {
    @shaped.truncate(list.previous_end())
  }

  if list.kind == :in_list { @shaped.push(')') }
}

fn Shaper.ends_in_whole_item(self, list: OpenList) -> Bool {
  item = @item(list)
  is_whole = if item == "?" { @last.kind == :value } else { is_row(item) and @last.text == ")" }
  list.depth == @depth and is_whole and list.can_close_after(item)
}

fn Shaper.ends_in_cut_item(self, list: OpenList) -> Bool {
  previous = @previous_item(list) else return false
  item = @item(list)
  list.can_close_after(previous)
    and (could_begin_value(item) or (is_row(previous) and is_row(item)))
}

fn OpenList.can_close_after(self, item: Str) -> Bool {
  match @kind {
    :rows => true
    :in_list => @is_plain and item.has('?')
    :array | :branches => false
  }
}

const signs_and_spaces = ascii_set("+- ")
const type_word_chars = ascii_set("abcdefghijklmnopqrstuvwxyz: ")
const value_starts: List<Str> = ["true", "false", "null", "$", ".", "b", "e", "u &", "x"]

// Whether this could be the shape of a value that was cut short. If it couldn't, the list has a
// column or an operator in it that mustn't be dropped.
fn could_begin_value(item: Str) -> Bool {
  rest = item.trim_start_chars(signs_and_spaces)
  if rest.strip_prefix("?") is some(cast) {
    return cast.starts_with("::") or cast.trim_start_chars(type_word_chars).is_empty()
  }

  value_starts.any(start => start.starts_with(rest))
}
