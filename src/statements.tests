test "values become question marks" {
  expect shape("UPDATE stock SET n = 5 WHERE sku = 'a''b'")
    == "update stock set n = ? where sku = ?"
  expect shape("select $1 + 2.5 * 1e-3 - 0x1F") == "select ? + ? * ? - ?"
  expect shape(`select E'it\'s' || N'x' || 'c:\' || name`) == "select ? || ? || ? || name"
  expect shape("update t set n = -5, m = m - 1") == "update t set n = ?, m = m - ?"
}

test "a list of values has one shape, whatever its length" {
  expect shape("delete from t where id in (1, -2, 3)") == "delete from t where id in (?)"
  expect shape("insert into t values (1, 'a'), (2, 'b'), (3, 'c')") == "insert into t values (?)"
  expect shape("select array[1,2]::int[]") == "select array[?]::int[]"
}

test "comments, spacing, case and a last semicolon make no difference" {
  expect shape("/* job 7 */ SELECT t.a,t.b\n  FROM t -- it's 5\n WHERE a>=1;")
    == "select t.a, t.b from t where a >= ?"
  expect shape("select '--', a") == "select ?, a"
}

test "names are kept" {
  expect shape("lock table orders_2027, v$lock, café") == "lock table orders_2027, v$lock, café"
  expect shape(`select "It's 1" from "Orders"`) == `select "It's 1" from "Orders"`
  expect shape("select `A 1`") == "select `A 1`"
}

test "a statement that was cut short still has a shape" {
  expect shape("update t set note = 'a long no") == "update t set note = ?"
  expect shape(`select "Ord`) == `select "Ord`
  expect shape("select a /* and th") == "select a"
  expect shape("") == ""
}

test "no string or number shows in a shape" (text: Text, number: Int) {
  statement = "update t set a = '{text.replace("'", "''")}' where b = {number}"
  expect shape(statement) == "update t set a = ? where b = ?"
}

test "any text has a shape, which isn't much longer" (text: Text) {
  expect shape(text).size <= 2 * text.size
}
