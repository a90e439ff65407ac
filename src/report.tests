import ./repairs_file

// The "to do" cell for a belt in this state, beside a pump in that one.
fn advice_for(belt: State, pump: State) -> Text? {
  repair = Repair {
    name: "R1",
    orders: [
      Order { reference: "r1", part: "belt", quantity: 1, supplier: :a, state: belt },
      Order { reference: "r2", part: "pump", quantity: 1, supplier: :b, state: pump },
    ],
  }

  rows = csv.rows(follow_up_list([repair]), ',')
  row = try rows.first_where(cells => cells[1] == "belt")
  row[6]
}

test "the clerk is told to ask first about an order that may have gone through" {
  pump: State = each(:not_ordered, :uncertain, :pending, :confirmed)
  expect advice_for(each(:uncertain, :pending), pump)
    == "ask for its status before ordering it again"
}

test "the clerk is told to cancel whatever may stand for a repair that's called off" {
  pump: State = each(:unavailable, :canceled)
  expect advice_for(:uncertain, pump) == "ask whether it went through, and cancel it if so"
  expect advice_for(each(:pending, :confirmed), pump) == "cancel it or return the part"
}

test "a confirmed order is listed only while its repair lacks a part" {
  expect advice_for(:confirmed, each(:not_ordered, :uncertain, :pending))
    == "get the repair's other parts, or cancel it"
  expect advice_for(:confirmed, :confirmed) is none
}

test "an order for which nothing can be owed isn't listed" {
  expect advice_for(each(:not_ordered, :unavailable, :canceled), each(State.all)) is none
}

test "no list can be read as a file of repairs" (repairs: List<Repair>) {
  expect repairs_file.parse(follow_up_list(repairs)) fails repairs_file.BadRow { line: 1, .. }
}
