// What the clerk is told.
import ./orders { State }
import ./repairs { Repair }

table describe(state: State) -> Str {
  :not_ordered => "not ordered"
  :uncertain   => "uncertain"
  :pending     => "awaiting confirmation"
  :confirmed   => "confirmed"
  :unavailable => "unavailable"
  :canceled    => "canceled"
}

// Says how each repair ended, with a line for each of its parts.
pub fn summary(repairs: [Repair]) -> Text {
  var text = ""
  for repair in repairs {
    text.add("{repair.name}: {repair.outcome().label}\n")
    for order in repair.orders {
      text.add(
        "  {order.quantity} x {order.part} from {order.supplier.name}: {describe(order.state)}"
      )
      if order.trouble is some(trouble) { text.add(" ({trouble})") }
      text.add("\n")
    }
  }

  text
}
