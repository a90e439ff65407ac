import ./orders { State }

fn repair_with(states: [State]) -> Repair {
  Repair {
    name: "R1",
    orders: states.map(state => Order {
      reference: "r",
      part: "p",
      quantity: 1,
      supplier: :a,
      state,
    }),
  }
}

test "a repair's outcome follows from its orders" {
  expect repair_with([:confirmed, :confirmed]).outcome() == :ready
  expect repair_with([:confirmed, each(:not_ordered, :uncertain, :pending)]).outcome()
    == :incomplete

  lost: State = each(:unavailable, :canceled)
  expect repair_with([lost, :canceled, :not_ordered]).outcome() == :canceled
  expect repair_with([lost, each(:uncertain, :pending, :confirmed)]).outcome() == :canceling
}
