// One part's order.

pub type Supplier = a | b
pub type Quantity = Int where it >= 1, "must be at least 1"

pub data Order {
  reference: Text,  // Names the order in every call to its supplier.
  part: Text,
  quantity: Quantity,
  supplier: Supplier,
}
