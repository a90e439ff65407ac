// A repair, which can't start until it has all of its parts.
import ./orders { Order }

pub data Repair { name: Text, orders: List<Order> }

// The records file a repair under this key, and references are made from it, so it can never
// change. To compare names that the clerk has typed, use unicode.name_key.
pub fn name_key(name: Str) -> Text { name.lower_ascii() }

pub spec fn Repair.are_references_distinct(self) -> Bool {
  every i, one in @orders {
    every j, other in @orders { i == j or one.reference != other.reference }
  }
}

pub fn Repair.has_distinct_references(self) -> Bool {
  claim result == @are_references_distinct()

  var seen = Set<Text>()
  for order in @orders {
    if not seen.add(order.reference) { return false }
  }

  true
}

pub table Outcome | label: Str {
  ready           | "ready"
  canceled        | "canceled"
  canceling       | "not fully canceled"
  incomplete      | "incomplete"
}

// A repair that can't get one of its parts has no use for the others.
pub fn Repair.is_called_off(self) -> Bool { @orders.any(order => order.state.is_lost) }

pub fn Repair.outcome(self) -> Outcome {
  claim (result is :ready) == every order in @orders { order.state is :confirmed }

  // A repair is never called canceled while the shop may still have to pay for one of its parts.
  claim if result is :canceled {
    every order in @orders { order.state is :not_ordered | :unavailable | :canceled }
  }

  if @orders.all(order => order.state is :confirmed) { return :ready }
  if not @is_called_off() { return :incomplete }
  if @orders.any(order => order.state.may_stand) { :canceling } else { :canceled }
}

// The orders that the shop may have to pay for, though the repair can't start.
pub fn Repair.loose_ends(self) -> List<Order> {
  // No order is forgotten: it's listed if it's in doubt, or if it stands for a repair that lacks a
  // part.
  claim every order in @orders {
    if order.state is :uncertain | :pending { result.has(order) }
  }

  claim every order in @orders {
    if order.state is :confirmed and @orders.any(other => other.state is not :confirmed) {
      result.has(order)
    }
  }

  // The clerk isn't sent after anything else.
  claim every order in result {
    @orders.has(order) and order.state is :uncertain | :pending | :confirmed
  }

  claim if @orders.all(order => order.state is :confirmed) { result.is_empty() }

  if @outcome() is :ready { [] } else { @orders.filter(order => order.state.may_stand) }
}
