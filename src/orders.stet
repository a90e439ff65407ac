// One part's order, and what a supplier's answers tell us about it.
import json { Json }

pub type Supplier = a | b
pub type Quantity = Int where it >= 1, "must be at least 1"

pub data Order {
  reference: Text,  // Names the order in every call to its supplier.
  part: Text,
  quantity: Quantity,
  supplier: Supplier,
  state: State = :not_ordered,
  trouble: Text? = none,  // What went wrong with the latest call about it.
}

// What we know of an order. `may_stand` says that the shop may have to pay for it, and `is_lost`
// that the repair won't get this part.
pub table State | may_stand: Bool | is_lost: Bool {
  not_ordered   | false           | false  // The supplier doesn't have it, and it's not on its way.
  uncertain     | true            | false  // It was sent, or was about to be.
  pending       | true            | false  // The supplier has it, and hasn't decided yet.
  confirmed     | true            | false
  unavailable   | false           | true
  canceled      | false           | true
}

// What a supplier says of an order.
pub type Status = pending | confirmed | unavailable | canceled | no_such_order
pub Status is Json

// A supplier acts on an order within this time of its being sent, or never.
pub const arrival_time = 30s

// Returns an order's state once its supplier has reported its status. `waited` is the time from the
// end of the last call that placed the order to the start of the call that asked.
pub fn State.after_report(self, status: Status, waited: Duration) -> State {
  // An order is free to be sent again exactly when the supplier has denied having it, too late for
  // it to be on its way, and has never admitted to having it.
  claim if self is not :not_ordered {
    (result is :not_ordered) == (self is :uncertain and status is :no_such_order and waited >= 30s)
  }

  // An order that the supplier says it holds is never taken to be gone.
  claim if status is :pending | :confirmed { result.may_stand }

  // Only the supplier's word confirms an order, or gives up its part.
  claim if result != self and result is :confirmed { status is :confirmed }
  claim if result != self and result.is_lost { status is :unavailable | :canceled }

  match status {
    :pending => :pending
    :confirmed => :confirmed
    :unavailable => :unavailable
    :canceled => :canceled
    :no_such_order => if self is :uncertain and waited >= arrival_time {
      :not_ordered
    } else {
      self
    }
  }
}

expect State.uncertain.after_report(:no_such_order, 29999ms) == :uncertain
expect State.uncertain.after_report(:no_such_order, 30s) == :not_ordered
expect State.pending.after_report(:no_such_order, 1h) == :pending
