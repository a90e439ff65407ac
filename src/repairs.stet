// A repair, which can't start until it has all of its parts.
import ./orders { Order }

pub data Repair { name: Text, orders: List<Order> }

// Names that differ only in their capitals are the same, or retyping one would buy its parts again.
pub fn name_key(name: Str) -> Text { name.lower_ascii() }

pub table Outcome | label: Str {
  ready           | "ready"
  canceled        | "canceled"
  canceling       | "not fully canceled"
  incomplete      | "incomplete"
}

// A repair that can't get one of its parts has no use for the others.
pub fn Repair.is_called_off(self) -> Bool { @orders.any(order => order.state.is_lost) }

pub fn Repair.outcome(self) -> Outcome {
  claim (result is :ready) == every order in @orders { order.state is :confirmed }

  // A repair is never called canceled while the shop may still have to pay for one of its parts.
  claim if result is :canceled {
    every order in @orders { order.state is :not_ordered | :unavailable | :canceled }
  }

  if @orders.all(order => order.state is :confirmed) { return :ready }
  if not @is_called_off() { return :incomplete }
  if @orders.any(order => order.state.may_stand) { :canceling } else { :canceled }
}
