import ./fixtures { merged }

const nick = `"nick"`

test "a key may be made of several records' values, if no other row ends up with it" {
  expect merged(["A,ops,a,", "A,hr,b,"], nick) == ["A,ops,b,"]
  expect merged(["A,ops,,", "A,hr,b,"], nick) == ["A,ops,b,"]
  expect merged(["A,ops,a,", "B,ops,b,", "A,hr,b,", "B,hr,a,"], nick) == ["A,ops,b,", "B,ops,a,"]
}

test "a row that has the key from one source keeps it, whichever comes first" {
  expect merged(["A,ops,a,", "B,ops,b,", "A,hr,b,"], nick) == ["A,ops,a,", "B,ops,b,"]
  expect merged(["B,ops,b,", "A,ops,,", "A,hr,b,"], nick) == ["B,ops,b,", "A,ops,,"]
  expect merged(["A,ops,a,", "B,ops,b,", "A,hr,x,", "B,ops,x,"], nick) == ["A,ops,a,", "B,ops,x,"]
}

test "if none has, the earliest keeps it" {
  expect merged(["A,ops,a,", "B,ops,b,", "C,ops,c,", "C,hr,x,", "B,it,x,", "A,law,x,"], nick)
    == ["A,ops,x,", "B,ops,b,", "C,ops,c,"]
}

test "a row that gives way takes its old key back from any that wanted it" {
  expect merged(["A,ops,a,", "B,ops,b,", "C,ops,c,", "A,hr,b,", "B,hr,c,"], nick)
    == ["A,ops,a,", "B,ops,b,", "C,ops,c,"]
}

test "a clash is judged as its key compares" {
  folding = `{"columns": ["team", "nick"], "ignore_case": ["nick"]}`
  expect merged(["A,ops,a,", "B,ops,b,", "A,hr,B,"], nick) == ["A,ops,B,", "B,ops,b,"]
  expect merged(["A,ops,a,", "B,ops,b,", "A,hr,B,"], nick, folding) == ["A,ops,a,", "B,ops,b,"]
  blanks = `{"columns": ["team", "nick"], "blanks_match": ["team"]}`
  expect merged(["A,,a,", "B,,b,", "A,hr,b,"], nick) == ["A,,b,", "B,,b,"]
  expect merged(["A,,a,", "B,,b,", "A,hr,b,"], nick, blanks) == ["A,,a,", "B,,b,"]
}

test "a row may move into a where or out of it, but not into a clash" {
  (team, key) = (`"team"`, `{"columns": ["nick"], "where": {"team": "ops"}}`)
  expect merged(["A,ops,a,", "A,hr,a,"], team, key) == ["A,hr,a,"]
  expect merged(["A,hr,a,", "A,ops,b,"], team, key) == ["A,ops,a,"]
  expect merged(["A,hr,a,", "B,ops,a,", "A,ops,b,"], team, key) == ["A,hr,a,", "B,ops,a,"]
}

test "a row gives way on just the key that clashes" {
  expect merged(
    ["A,ops,a,1", "B,ops,b,2", "A,hr,b,3"],
    `"nick", "desk"`,
    `["team", "nick"], ["desk"]`,
  ) == ["A,ops,a,3", "B,ops,b,2"]
}

test "giving way on one key may cause a clash on another that shares a column" {
  keys = `["team", "nick"], ["nick", "desk"]`
  expect merged(["A,ops,a,1", "B,ops,b,2", "C,it,a,3", "A,hr,b,3"], `"nick", "desk"`, keys)
    == ["A,ops,a,1", "B,ops,b,2", "C,it,a,3"]
}

test "values that a row has left are free for another" {
  // A and B each give way on the nick. That takes A off (x, 9), and puts B on it.
  rows: List<Str> = [
    "A,ops,a,1", "B,it,x,2", "C,ops,x,3", "D,it,y,4", "A,hr,x,", "A,hr,,9", "B,law,y,9",
  ]
  expect merged(rows, `"nick", "desk"`, `["team", "nick"], ["nick", "desk"]`)
    == ["A,ops,a,9", "B,it,x,9", "C,ops,x,3", "D,it,y,4"]
}
