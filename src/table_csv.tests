fn loaded(texts: [Str]) -> Text {
  var tables = Tables.empty()
  for text in texts { _ = put(edit tables, "t", parse(text)) }
  format(tables, 0)
}

test "marks come from the cost column, wherever it is" {
  expect loaded(["removal_cost,a\n4,w\n,x\nprotected,y\n0,z\n"])
    == "a,removal_cost\nw,4\nx,protected\ny,protected\nz,0\n"
}

test "a later file may order its columns differently, and needn't repeat the marks" {
  expect loaded(["a,b,removal_cost\n1,2,9\n", "b,a\r\n2,1\r\n4,3\r\n"])
    == "a,b,removal_cost\n1,2,9\n3,4,protected\n"
}

test "a file with other columns is rejected" {
  expect loaded(["a,b\n", each("a\n", "a,c\n", "a,b,c\n", "")]) fails Problem.invalid(
    "the first line has to name the columns of t: a, b"
  )
}

test "a bad cost or a bad line is reported with its number" {
  cost = each("-1", "1.5", "free", "9223372036854775808")
  expect parse("a,removal_cost\nx,1\ny,{cost}\n") fails Problem.invalid("line 3: {bad_mark}")
  expect parse("a\nx\n\"y\n") fails Problem.invalid("line 3: a quote isn't closed")
}

test "what's shown loads back as the same table" (rows: Map<(Text, Text), Mark>) {
  var tables = Tables.empty(), again = Tables.empty()
  table = tables.create("t", ["a", "b"])
  _ = tables.put(table, rows.map(((a, b), mark) => Entry { cells: [a, b], mark }))
  _ = put(edit again, "t", parse(format(tables, table)))
  expect again == tables
}
