// A repair, which can't start until it has all of its parts.
import ./orders { Order }

pub data Repair { name: Text, orders: List<Order> }

// Names that differ only in their capitals are the same, or retyping one would buy its parts again.
pub fn name_key(name: Str) -> Text { name.lower_ascii() }
