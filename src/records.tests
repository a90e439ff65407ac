fn repair_of(name: Str, references: [Text]) -> Repair {
  orders = references.map(reference => Order { reference, part: "p", quantity: 1, supplier: :a })
  Repair { name, orders }
}

fn History.accepts(edit self, entry: Entry) -> Bool { @replay(bytes.encode(entry)) }

test "a change finds its order after the repair's rows have moved" {
  var history = History {}
  expect history.accepts(:listed([repair_of("R1", ["x", "y"]), repair_of("R2", ["z"])]))
  expect history.accepts(:listed([repair_of("r1", ["y", "w"])]))
  expect history.accepts(:changed("y", :pending))
  expect history.repairs.map((_, repair) => repair.orders.map(order => order.state.name).join(" "))
    == ["pending not_ordered", "not_ordered"]
  expect history.tally == Tally { listings: 2, changes: 1 }
}

test "a record that makes no sense is refused" {
  var history = History {}
  expect history.accepts(:listed([repair_of("R1", ["moved over", "cut off", "kept"])]))
  expect history.accepts(:listed([repair_of("R1", ["kept"])]))
  expect not history.replay("?")
  expect not history.accepts(:changed(each("unknown", "moved over", "cut off"), :confirmed))
  expect not history.accepts(:listed([repair_of("R2", ["kept"])]))
  expect not history.accepts(:listed([repair_of("R2", ["twice", "twice"])]))
}
