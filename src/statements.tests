test "values become question marks" {
  expect shape("UPDATE stock SET n = 5 WHERE sku = 'a''b'")
    == "update stock set n = ? where sku = ?"
  expect shape("select $1 + 2.5 * 1e-3 - 0x1F") == "select ? + ? * ? - ?"
  expect shape(`select E'it\'s' || N'x' || 'c:\' || name`) == "select ? || ? || ? || name"
  expect shape("update t set n = -5, m = m - 1") == "update t set n = ?, m = m - ?"
}

test "a list of values has one shape, whatever its length" {
  expect shape("delete from t where id in (1, -2, 3)") == "delete from t where id in (?)"
  expect shape("insert into t values (1, 'a'), (2, 'b'), (3, 'c')") == "insert into t values (?)"
  expect shape("select array[1,2]::int[]") == "select array[?]::int[]"
}

test "comments, spacing, case and a last semicolon make no difference" {
  expect shape("/* job 7 */ SELECT t.a,t.b\n  FROM t -- it's 5\n WHERE a>=1;")
    == "select t.a, t.b from t where a >= ?"
  expect shape("select '--', a") == "select ?, a"
}

test "names are kept" {
  expect shape("lock table orders_2027, v$lock, café") == "lock table orders_2027, v$lock, café"
  expect shape(`select "It's 1" from "Orders"`) == `select "It's 1" from "Orders"`
  expect shape("select `A 1`") == "select `A 1`"
}

test "a number doesn't swallow the operator after it" {
  expect shape("select 0xFE-1 = 0xFE+n") == "select ? - ? = ? + n"
  expect shape("delete from t where a=1or b=2and c") == "delete from t where a = ? or b = ? and c"
}

test "a statement that was cut short still has a shape" {
  expect shape("update t set note = 'a long no") == "update t set note = ?"
  expect shape(`select "Ord`) == `select "Ord`
  expect shape("select a /* and th") == "select a"
  expect shape("") == ""
}

test "no string or number shows in a shape" (text: Text, number: Int) {
  statement = "update t set a = '{text.replace("'", "''")}' where b = {number}"
  expect shape(statement) == "update t set a = ? where b = ?"
}

test "any text has a shape, which isn't much longer" (text: Text) {
  expect shape(text).size <= 2 * text.size
}

// A table can have any name, and Postgres doesn't quote it here.
test "autovacuum's work on any table is its own shape" (name: Text, is_analyze: Bool) {
  job = "autovacuum: {if is_analyze { "ANALYZE" } else { "VACUUM" }} {name}"
  expect shape(job) == job
}

test "what only looks like autovacuum's work is shaped as SQL" {
  start = each(
    " autovacuum: VACUUM ",
    "Autovacuum: VACUUM ",
    "autovacuum: vacuum ",
    "autovacuum:VACUUM ",
    "autovacuum: VACUUM\t",
    "/* autovacuum: VACUUM */ autovacuum: VACUUM ",
  )
  expect shape("{start}T 1") == "autovacuum : vacuum t ?"
  expect shape("autovacuum: ANALYZE") == "autovacuum : analyze"
}

// ## Drawn statements
// Each is built along with the shape that it should have, which has a ? for each value and keeps
// all the rest. So a value can't split a statement, and no name or operator can go missing.

fn pick(choices: [Str], drawn: u8) -> Str { choices[Int(drawn) % choices.size] }

const signs: List<Str> = ["", "-", "+", "- ", "- -"]

const numbers: List<Str> = [
  "0", "7", "2.5", ".5", "5.", "1e-3", ".5E+3", "0x1F", "0XE", "0o17", "0b1", "1_000", "$12",
]

const other_literals: List<Str> = [
  "true",
  "FALSE",
  "Null",
  "'it''s, (1)'",
  `E'\''`,
  "b'01'",
  "X'1F'",
  "n'é'",
  `U&'\00e9'`,
]

const casts: List<Str> = [
  "",
  "::uuid",
  " :: INT",
  "::text::int",
  "::int[]",
  "::int[2][]",
  "::int ARRAY",
  "::int array[3]",
  "::numeric(10, -2)",
  "::geometry(Point,4326)",
  "::shop.mood",
  `::"Shop"."Mood"[]`,
  "::double precision",
  "::character varying(20)[]",
  "::national char varying",
  "::bit varying",
  "::timestamp(3) WITH TIME ZONE",
  "::time without time zone",
  "::pg_catalog.timestamp",
  "::interval day",
  "::interval hour to second(2)",
]

// Every way to write a value, apart from its cast.
fn bare_values() -> List<Text> {
  signs.flat_map(sign => numbers.map(number => "{sign}{number}"))
    + other_literals.map(literal => Text(literal))
}

data Value { bare: u8, cast: u8 }

fn Value.sent(self) -> Text {
  all = bare_values()
  "{all[Int(@bare) % all.size]}{pick(casts, @cast)}"
}

// Shapes, in which each # is a place for a value or a longer expression.
const forms: List<Str> = [
  "# + #",
  "# - #",
  "# * #",
  "# = #",
  "# and #",
  "# or #",
  "(#)",
  "f (#)",
  "a[#]",
  "a[# : #]",
  "# between # and #",
  "# not between symmetric # and #",
  "# is distinct from #",
  "# like #",
  "case # when # then # else # end",
  "# is null",
  "# is not true",
  "not false or #",
  "# at time zone z",
  "substring (# from # for #)",
  "(select # as null)",
  "(select distinct # from t join u on # where # group by # having # order by # limit # offset #)",
  "(select all # from t)",
  "(update t set a = # returning #)",
  "alter t add a int default #",
  "alter t alter a type int using #",
  "alter sequence s increment by # restart with #",
  "create table t as select #",
  "set x to #",
  "$$ begin return #; end $$",
]

// Columns that could be taken for values, or for words that a value follows.
const columns: List<Str> = [
  "a",
  "true_total",
  `"null"`,
  `"a""b"`,
  "t.null",
  "t.true",
  "t.limit",
  "between",
  "by",
  "return",
  "day",
  "current_date",
  "a::int",
  "a::timestamp with time zone",
]

type Term = value(Value) | column(u8) | form(u8)
data Written { sent: Text = "", shaped: Text = "" }

// Fills the places in a form with the terms that come next, or with a column if they've run out.
fn Written.add_form(edit self, form: Str, edit terms: List<Term>) {
  for i, piece in form.split('#').list() {
    if i > 0 { @add_term(terms.pop() else :column(0), edit terms) }
    @sent.add(piece)
    @shaped.add(piece)
  }
}

fn Written.add_term(edit self, term: Term, edit terms: List<Term>) {
  match term {
    :value(value) => {
      @sent.add(value.sent())
      @shaped.add("?")
    }
    :column(drawn) => @add_form(pick(columns, drawn), edit terms)
    :form(drawn) => @add_form(pick(forms, drawn), edit terms)
  }
}

fn written(form: Str, take terms: List<Term>) -> Written {
  var result = Written {}
  result.add_form(form, edit terms)
  result
}

test "a statement's values become question marks, and all the rest stays" (terms: List<Term>) {
  statement = written("select # - # from t where # + #", terms)
  expect shape(statement.sent) == statement.shaped
}

test "each kind of value becomes a question mark, wherever it stands" {
  values = bare_values() + casts.flat_map(cast => ["-1{cast}", "NULL{cast}"])
  for form in forms {
    for value in values {
      expect shape(form.replace("#", value)) == form.replace("#", "?")
    }
  }
}

test "each kind of column stays, and so does a plus or a minus after it" {
  for form in forms {
    for column in columns {
      for operator in ["+", "-"] {
        expect shape(form.replace("#", "{column} {operator}1"))
          == form.replace("#", "{column} {operator} ?")
      }
    }
  }
}

test "what follows a value stays, even with no space between them" {
  for value in bare_values().filter(value => not value.bytes[0].is_letter()) {
    for rest in ["+ a", "- a", "or a", "is null", "like a", "offset a", "union select a"] {
      expect shape("select {value}{rest}") == "select ? {rest}"
    }
  }
}

// ## Drawn gaps
// Postgres takes each of these for a space.

type Gap = space(u8) | line_comment(u8, u8) | block_comment(List<u8>)

const comment_words: List<Str> = ["", "it's", `"`, "--", "* ", "/ ", "é", "(1, 2"]

fn Gap.sent(self) -> Text {
  match self {
    :space(drawn) => pick([" ", "\t", "\n", "\r", "\u{b}", "\u{c}"], drawn)
    :line_comment(word, end) =>
      " --{pick(comment_words + ["/*", "*/"], word)}{pick(["\n", "\r", "\r\n"], end)}"
    :block_comment(words) => block_comment(words)
  }
}

// It has a comment inside it for each word after the first.
fn block_comment(words: [u8]) -> Text {
  word = pick(comment_words, words.first() else return "/**/")
  "/*{word}{block_comment(words[1..])}{word}/**/\n*/"
}

test "any gap between two tokens is as good as a space" (first: Gap, others: List<Gap>) {
  gap = ([first] + others).map(each => each.sent()).join("")
  statement = """
    update t set a = - 1 :: numeric ( 10 , - 2 ) [ 3 ] , b = '1' :: time with time zone where
    c is not null and d in ( 1 , 2 ) and t . e @> $1 :: shop . "Mood" ;
    """
  expect shape(" {statement} ".replace(" ", gap))
    == "update t set a = ?, b = ? where c is not null and d in (?) and t.e @> ?"
}

// ## Drawn names

// Every way to take one choice from each part of a grammar such as "a, b|c, |d".
fn spellings(grammar: Str) -> List<Text> {
  var all: List<Text> = [""]
  for choices in grammar.split_text(", ") {
    all = all.flat_map(start => choices.split('|').map(choice => Text("{start} {choice}".trim())))
  }

  all
}

const directions: Str = "|next|prior|first|last|absolute ?|relative ?|relative - ?|?|+ ?|all|forward|forward ?|backward all"

// Shapes, in which the # is the name of a savepoint, a cursor or a prepared statement.
fn naming_commands() -> List<Text> {
  grammars: List<Text> = [
    "savepoint|release|release savepoint, #",
    "rollback, |work|transaction, to, |savepoint, #",
    "|explain, declare #, |binary, |asensitive|insensitive, |scroll|no scroll, cursor, |with hold, for table t1",
    "fetch|move, {directions}, |from|in, #",
    "fetch # into v1",
    "close #",
    "delete from t1|update t1 set a1 = ?, where current of #, |returning a1",
    "prepare #, |(int4), as select a1 from t1",
    "deallocate, |prepare, #",
  ]
  grammars.flat_map(grammar => spellings(grammar))
}

// Shapes, in which the # is some other name that could be taken for one of those.
fn lookalike_commands() -> List<Text> {
  words = "savepoint|release|rollback|declare|t.fetch|move|close|prepare|deallocate|current|of"
  grammars: List<Text> = [
    "select|select a from|update|lock, {words}, #, |cross join t1",
    "alter table t rename, {words}, to #",
    "|explain|create table t as, execute #, |(?)",
    "select a from t where current for update of #",
    "select a from t fetch, first|next, # rows only",
    "prepare p as|declare c cursor for, table #",
    "fetch c into #",
    "|do $$, declare #, int|refcursor|binary (?)",
    "do $$ declare a int; release, #.a % type|# % rowtype",
  ]
  grammars.flat_map(grammar => spellings(grammar))
}

const made_up_names: List<Str> = [
  "s1",
  "x1",
  "e5",
  "SP_22",
  "_9a",
  "a$1",
  "é1",
  `"s14_x2"`,
  `"7"`,
  `"A ""b""; 1"`,
  "`s 1`",
  `U&"s1"`,
]

const handwritten_names: List<Str> = [
  "before_payment",
  "savepoint",
  "next",
  "é",
  `"Step One"`,
  "`s`",
]

const other_names: List<Str> = ["p1", "orders_2027", `"R 2"`]

// A command with a name that should be shown as `shown`.
fn named(form: Str, name: Str, shown: Str) -> Written {
  Written {
    sent: form.upper_ascii().replace("?", "5").replace("#", name),
    shaped: form.replace("#", shown),
  }
}

test "a savepoint's, a cursor's or a prepared statement's name is a value just if it has a digit" {
  for form in naming_commands() {
    for name in made_up_names { expect_shape("#", named(form, name, "?")) }
    for name in handwritten_names { expect_shape("#", named(form, name, name)) }
  }
}

test "every other name stays" {
  for form in lookalike_commands() {
    for name in other_names { expect_shape("#", named(form, name, name)) }
  }
}

type Naming = made_up | handwritten | other
data Command { naming: Naming, form: u16, name: u8 }

test "both hold in each of several commands, with any gaps" (commands: List<Command>, gap: Gap) {
  (naming, lookalikes) = (naming_commands(), lookalike_commands())
  var sent = List<Text>(), shaped = List<Text>()
  for command in commands {
    choices = if command.naming == :other { lookalikes[..] } else { naming[..] }
    form = choices[Int(command.form) % choices.size]
    name = match command.naming {
      :made_up => pick(made_up_names, command.name)
      :handwritten => pick(handwritten_names, command.name)
      :other => pick(other_names, command.name)
    }

    sent.push(form.replace("?", "5").replace(" ", gap.sent()).replace("#", name))
    shaped.push(form.replace("#", if command.naming == :made_up { "?" } else { name }))
  }

  expect shape(sent.join(";{gap.sent()}")) == shaped.join("; ")
}

test "a made-up name is a value wherever its command is cut after it" {
  for form in naming_commands().filter(form => not form.starts_with("explain")) {
    (start, rest) = form.cut('#')
    ending = "{rest else panic("a form has no name")} /* c */"
    for size in 0..ending.size {
      expect shape("{start}c_1{ending[..size]}").starts_with("{start}?")
    }
  }
}

// ## Drawn lists

const row_forms: List<Str> = [
  "(#)",
  "(#, now ())",
  "(default, #)",
  "(default)",
  "(f (#, a), # + #)",
  "(array[#], a in (#))",
  "(case when a then # else b end)",
  "((select a from u where b = #), default)",
]

const other_item_forms: List<Str> = ["#", "f (#)", "cast (# as uuid)", "a + #", "row (#, a)"]

// Some neighboring items of a list, which differ only in their values.
data Run { form: u8, first: Value, others: List<Value> }
type Runs = List<Run> where 1 <= it.size <= 4

// A list's items as they're sent, and what should be left of them, which is one for each run.
fn listed(
  item_forms: [Str],
  runs: [Run],
  separator: Str = ", ",
  default_shape: Str = "default",
) -> Written {
  var sent = List<Text>(), shaped = List<Text>()
  for run in runs {
    form = pick(item_forms, run.form)
    for value in [run.first] + run.others { sent.push(form.replace("#", value.sent())) }
    shaped.push(form.replace("#", "?").replace("default", default_shape).replace("?, ?", "?"))
  }

  shaped.dedup()
  Written { sent: sent.join(separator), shaped: shaped.join(separator) }
}

fn expect_shape(form: Str, list: Written) {
  expect shape(form.replace("#", list.sent)) == form.replace("#", list.shaped)
}

test "neighboring rows that differ only in values are one, and all others stay" (runs: Runs) {
  after_values = listed(row_forms, runs, default_shape: "?")
  for form in [
    "insert into t (a, b) values #",
    "insert into t values # on conflict do nothing returning a, a",
    "update t set a = v.a from (values #) v, (values #) w",
    "with v as (values #), w as (select a) table v",
  ] {
    expect_shape(form, after_values)
  }

  both = "select a from t where (a, b) in (#) or (a, b) in (values %)"
  in_list = listed(row_forms, runs)
  expect shape(both.replace("#", in_list.sent).replace("%", after_values.sent))
    == both.replace("#", in_list.shaped).replace("%", after_values.shaped)
}

test "so are the items of an IN list or an array" (runs: Runs) {
  for form in ["select a not in (#), b in (#)", "select a = any (array[#])"] {
    expect_shape(form, listed(other_item_forms, runs))
  }
}

test "an empty array is ranked with a full one" {
  expect shape("select array[]::int[]") == shape("select array[1, 2]::int[]")
}

test "what's repeated outside a list of values stays" {
  for kept in [
    "select f (a), (a), (a)",
    "select coalesce (a + ?, a + ?)",
    "select a in (select b, c + ?, c + ?, d from t)",
    "select array[a, a]",
    "select values, (a), (a) from t",
  ] {
    expect shape(kept.replace("?", "1")) == kept
  }
}

// ## Drawn DEFAULTs

// A row, with a # for each whole item that's a value, and its shape.
const item_rows: List<(Str, Str)> = [
  ("(#)", "(?)"),
  ("(#, #, #, #)", "(?)"),
  ("(#, now(), #, #)", "(?, now (), ?)"),
  ("(f(1, a), #, array[1], #)", "(f (?, a), ?, array[?], ?)"),
  (
    "(#, case when a then 1 end, #, (values (#)), #)",
    "(?, case when a then ? end, ?, (values (?)), ?)",
  ),
]

// Has DEFAULT for each value that's missing.
fn row_with(form: Str, values: [Value?], gap: Gap) -> Text {
  var row = Text(form)
  for value in values {
    row = row.replace_first("#", value.map(each => each.sent()) else "DEFAULT{gap.sent()}")
  }

  row
}

type Batch = List<[Value?; 4]> where 1 <= it.size <= 4
type ShortGap = Gap where not (it is :block_comment(words) and words.size > 2)

test "a batch has one shape, whichever items are DEFAULT and wherever it's cut after a row" (
  batch: Batch,
  form: u8,
  gap: ShortGap,
) {
  (row, shaped) = item_rows[Int(form) % item_rows.size]
  rows = batch.map(values => row_with(row, values, gap))
  sent = rows.join(", ")
  for size in rows[0].size..=sent.size {
    expect shape("insert into t values {sent.first_bytes(size)}") == "insert into t values {shaped}"
  }
}

test "any other DEFAULT stays" {
  for kept in [
    "update t set (a, b) = (default, ?), c = default",
    "insert into t default values returning (default)",
    "insert into t values (?) on conflict (a) do update set (a, b) = (?, default)",
    "insert into t values (f (default), f (a, default, b), (default), array[a, default, b])",
    "insert into t values (a in (default, b), default + a, a + default, - default, default::int)",
    `insert into t values (t.default, is_default, default_a, "default")`,
    "insert into t values (?, default",
    "select (a, b) in ((?, default))",
    "create table t (a int default ?, b text collate default)",
  ] {
    expect shape(kept.replace("?", "1")) == kept
  }
}

// ## Drawn branches

const branch_forms: List<Str> = [
  "when # then #",
  "when a = # then #",
  "when b = # then #",
  "when a > # then #",
  "when a = # then # + m",
  "when a = # then f (#)",
  "when a = # then g (#)",
  "when a then b",
  "when a in (#) then array[#]",
  "when values = # then values",
  "when t.case = # then t.end",
  `when t.when = t.else then "end"`,
  "when a = # then case when a = # then # else # end",
  "when case a when # then # end then #",
  "when (select # as end) then (select # case)",
]

test "neighboring branches that differ only in values are one, and all others stay" (runs: Runs) {
  for form in [
    "update t set n = case # end, m = case # end",
    "update t set n = case id # else n end where a",
    "select case case # end # else case # end end",
    "select case when a then case # end # end",
    "select a as case, b case, f (case # end) as end",
    "insert into t values (case # end, a)",
    "select a in (case # end, b), array[case # end]",
    "select case #",
  ] {
    expect_shape(form, listed(branch_forms, runs, separator: " "))
  }
}

test "so are neighbors whose own CASEs differ in how many such branches they have" (runs: Runs) {
  many = listed(branch_forms, runs, separator: " ")
  few = listed(branch_forms, runs.map(run => Run { ..run, others: [] }), separator: " ")
  for (form, item, separator) in [
    ("select case # end", "when a then case # end", " "),
    ("insert into t values #", "(case # end)", ", "),
    ("select a in (#)", "case # else ? end", ", "),
  ] {
    sent = [many, few, many].map(inner => item.replace("#", inner.sent)).join(separator)
    expect_shape(form, Written { sent, shaped: item.replace("#", many.shaped) })
  }
}

test "what's repeated outside one CASE stays" {
  for kept in [
    "select case when a then ? end + case when a then ? end",
    "merge into t using u on u.case when matched and a = ? then delete when matched and a = ? then delete",
    "merge into t using u on case when a then b end when matched then delete when matched then delete",
    "select a case; when a then ? when a then ?",
    "delete from t where a = ? or a = ? or a = ?",
    "update t set a = ?; update t set a = ?",
  ] {
    expect shape(kept.replace("?", "1")) == kept
  }
}

// ## Drawn cuts

const separators: List<Str> = [", ", "/* a */,/* b /* c */ */", " -- a\n, -- b\n"]

// Cuts a list at each place after its first item. It should then look like a list of just the items
// that came before the cut.
fn expect_closed_at_each_cut(opening: Str, items: [Text], closing: Str) {
  var whole = "{opening}{items[0]}"
  for item in items[1..] {
    closed = shape("{whole}{closing}")
    for separator in separators {
      next = "{separator}{item}"
      for size in 0..next.size { expect shape("{whole}{next.first_bytes(size)}") == closed }
    }

    whole.add(", {item}")
  }

  expect shape(whole) == shape("{whole}{closing}")
}

data Row { form: u8, value: Value }
type Rows = List<Row> where 1 <= it.size <= 4

test "a list of rows that's cut short is closed after its last whole one" (rows: Rows) {
  sent = rows.map(row => pick(row_forms, row.form).replace("#", row.value.sent()))
  expect_closed_at_each_cut("insert into t values ", sent, "")
  expect_closed_at_each_cut("with v as (values ", sent, "")

  // An IN list can't have a row that's just DEFAULT.
  in_list = ["(1, 2)"] + sent.filter(row => row != "(default)")
  expect_closed_at_each_cut("select a from t where (a, b) in (", in_list, ")")
  expect_closed_at_each_cut("select case when a then b in ((1)) when a then b in (", in_list, ")")
}

test "an IN list that's cut short is closed, whatever value the cut is in" {
  values = bare_values() + casts.flat_map(cast => ["-1{cast}", "NULL{cast}"])
  expect_closed_at_each_cut("delete from t where a in (select b where c not in (", values, ")")
  expect_closed_at_each_cut("select case when a then b in (1) when a then b in (", values, ")")
}

test "a list in the first row is closed if that row isn't whole" {
  expect shape("insert into t values (a in (1, 2, tr") == "insert into t values (a in (?)"
}

test "a last branch is a repeat even if the cut leaves another list open in it" {
  expect shape("select case when a then b in (1) when a then b in (2, 3")
    == "select case when a then b in (?)"
  expect shape("select case when values = 0 then values when values = 0 then values")
    == "select case when values = ? then values"
}

test "other cuts keep all that came before them" {
  for (sent, shaped) in [
    ("insert into t values (1, fal", "insert into t values (?, fal"),
    ("insert into t values (1), (2) on conflict (a,", "insert into t values (?) on conflict (a,"),
    ("insert into t values (1) returning a,", "insert into t values (?) returning a,"),
    ("select a in (", "select a in ("),
    ("select a in ('b", "select a in (?"),
    ("select a in ((1, 2", "select a in ((?"),
    ("select a in (b, c", "select a in (b, c"),
    ("select a in (b, 1, 2", "select a in (b, ?"),
    ("select a in ((b, c), (d", "select a in ((b, c), (d"),
    ("select a in (1, price", "select a in (?, price"),
    ("select a in (1, (b + c", "select a in (?, (b + c"),
    ("select a in (1, 2 * b", "select a in (?, ? * b"),
    ("select a in (1, (select b from u", "select a in (?, (select b from u"),
    ("select a in (select 1, 2, b", "select a in (select ?, b"),
    ("update t set n = n -", "update t set n = n -"),
    ("select a in (b, 1 /", "select a in (b, ? /"),
    ("select f(1, 2,", "select f (?,"),
    ("select array[1, 2", "select array[?"),
    ("select case when a then 1 when b", "select case when a then ? when b"),
    ("select case when a in (1, 2, tr", "select case when a in (?)"),
    ("select case (1) when", "select case (?) when"),
  ] {
    expect shape(sent) == shaped
  }
}

// Random text seldom has a list in it, so this is made of the tokens that lists are.
test "any jumble of lists has a shape, which keeps its first name" (drawn: List<u8>) {
  pieces: List<Str> = [
    "values", "in (", "array[", "(", ")", "]", ",", "1", "-", "é", "::", "select", "case", "when",
    "else", "end", ";",
  ]
  jumble = drawn.map(each => pick(pieces, each)).join(" ")
  expect shape("t {jumble}").starts_with("t")
}

// ## Operators

// Those of Postgres and of its usual extensions.
fn operators() -> List<Str> {
  """
    + - * / % ^ < > = <= >= <> != || & | # ~ << >> <<= >>= && ~* !~ !~* ~~ ~~* !~~ ^@ @@ @@@ -> ->>
    #> #>> #- @> <@ ? ?| ?& @? -|- &< &> <-> <#> <=> <+> ## <<| |>> &<| |&> <^ >^ ?# ?- ?-| ?|| ~=
    #= %> <% <<-> <->> ?@> ?<@ ?~ ^? => :=
    """.words()
    .list()
}

test "an operator is shown whole, however it's spaced" {
  for operator in operators() {
    for space in ["", " ", "/* c */", "-- c\n"] {
      // The comment starts early.
      if operator.ends_with("-") and space.starts_with("-") { continue }
      for (operand, shaped) in [
        ("b", "b"),
        ("'k'", "?"),
        ("1", "?"),
        (" -1", "?"),
        ("(b)", "(b)"),
      ] {
        expect shape("select a{space}{operator}{space}{operand}") == "select a {operator} {shaped}"
      }
    }
  }

  for operator in ["@", "|/", "||/", "@-@", "!!", "?-", "?|"] {
    expect shape("select {operator} a") == "select {operator} a"
  }
}

test "so is one that a client defined" (first: u8, others: List<u8>) {
  chars = "+ - * / < > = ~ ! @ # % ^ & |".words().list()
  operator = "{([first] + others).map(drawn => pick(chars, drawn)).join("")}@"
  if operator.contains("--") or operator.contains("/*") { return }
  expect shape("select a{operator}b") == "select a {operator} b"
}

test "a sign or a placeholder that touches an operator isn't part of it" {
  for operator in ["=", "<", "<>", "!=", ">=", "*", "/", "+", "->", "->>", "<->", "=>", ":="] {
    for value in ["-1", "+.5", "+-1", "?"] {
      expect shape("select a{operator}{value}") == "select a {operator} ?"
    }
  }

  expect shape("select ?+?, a in (?, ?), a like ?||b") == "select ? + ?, a in (?), a like ? || b"
}

// ## No statement makes an upload fail

// The shaper cuts its text at places that it has remembered, and these pieces move those places.
const awkward_pieces: List<Str> = [
  "values",
  "in(",
  "array[",
  "(",
  ")",
  "]",
  ",",
  "(1)",
  "?",
  "-",
  "::",
  "é",
  "'",
  `"`,
  "/*",
  " ",
]

fn expect_all_have_shapes(start: Str, pieces: [Str], more_pieces: Int) {
  expect shape(start).size <= 2 * start.size
  if more_pieces == 0 { return }
  for piece in pieces {
    expect_all_have_shapes(start + piece, pieces, more_pieces - 1)
  }
}

test "every short run of awkward pieces has a shape, in a list or out of one" {
  for start in ["", "values(é),", "in((1),"] { expect_all_have_shapes(start, awkward_pieces, 4) }
}

test "so has every short run of a CASE's pieces, even if it's left open in a list" {
  pieces: List<Str> = [
    "case ", "when ", "else ", "end ", "values ", "(", ")", ",", ";", "-", "1 ", "é ",
  ]
  for start in ["case when é ", "values(case when),(case ", "in(case when 1,case "] {
    expect_all_have_shapes(start, pieces, 4)
  }
}
