const header = "repair,part,quantity,supplier\n"

fn problem_with(text: Str) -> LogLine {
  _ = parse(text) catch e { return "{e}" }
  "none"
}

test "a repair's rows are gathered, wherever they are and however its name is capitalized" {
  found = parse(header + "R1,belt,2,a\nR2,belt,1,b\n,,,\n r1 , pump ,1, B\n")
  expect found.map(repair => repair.name) == ["R1", "R2"]
  expect found[0].orders.map(order => (order.part, Int(order.quantity), order.supplier.name))
    == [("belt", 2, "a"), ("pump", 1, "b")]
}

test "a spreadsheet's file is read" {
  found = parse("\u{feff}Supplier,Repair,Notes,Part,Quantity\r\na,R1,rush,\"hose, 2 m\",3\r\n")
  expect found[0].orders[0].part == "hose, 2 m" and found[0].orders[0].quantity == 3
}

test "a reference depends on just the repair and the part" {
  // Suppliers hold these, so they can never change.
  expect reference_for("R1", "belt") == "e80ac35e279d5df866c1"
  expect reference_for("R1", "Öl") == "9d63de95f6d444512877"
  expect reference_for("r1", "BELT") == reference_for("R1", "belt")
  expect reference_for("R1", "1belt") != reference_for("R11", "belt")
}

test "a mistake is refused, with its line" {
  expect problem_with("") == "line 1: no column is named repair"
  expect problem_with("repair,part,qty,supplier\n") == "line 1: no column is named quantity"
  expect problem_with(header + "R1,belt,1,c\n") == "line 2: the supplier must be a or b"
  expect problem_with(header + "R1,belt,1,a\nr1,Belt,1,b\n") == "line 3: r1 already lists Belt"
  expect problem_with(header + "R1,Öl,1,a\nR1,öl,1,b\n") == "line 3: R1 already lists öl"
  expect problem_with(header + "\u{a0},belt,1,a\n") == "line 2: repair: can't be blank"
  expect problem_with(header + "R1,belt,0,a\n") == "line 2: quantity: must be at least 1"
  row = each(",belt,1,a", "R1, ,1,a", "R1,belt,0,a", "R1,belt,,a", "R1,\"a\nb\",1,a", "R1,belt")
  expect parse(header + row) fails _
}
