import ./repairs_file

fn read(rows: Str) -> List<Repair> { repairs_file.parse("repair,part,quantity,supplier\n{rows}") }

test "a name that the records have twice is refused, and doesn't hold up other repairs" {
  earlier: Map<Text, Repair> =
    Map.of_pairs([("r1", read("R1,belt,1,a")[0]), ("r1\u{a0}", read("R1\u{a0},pump,1,b")[0])])
  expect as_recorded(read("R1,belt,1,a\nR1,pump,1,b"), earlier) fails AmbiguousName { name: "R1" }
  expect as_recorded(read("R2,belt,1,a"), earlier) == read("R2,belt,1,a")
}
