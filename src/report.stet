// What the clerk is told.
import csv
import ./orders { Order, State }
import ./repairs { Repair }

table describe(state: State) -> Str {
  :not_ordered => "not ordered"
  :uncertain   => "uncertain"
  :pending     => "awaiting confirmation"
  :confirmed   => "confirmed"
  :unavailable => "unavailable"
  :canceled    => "canceled"
}

// Says how each repair ended, with a line for each of its parts.
pub fn summary(repairs: [Repair]) -> Text {
  var text = ""
  for repair in repairs {
    text.add("{repair.name}: {repair.outcome().label}\n")
    for order in repair.orders {
      text.add(
        "  {order.quantity} x {order.part} from {order.supplier.name}: {describe(order.state)}"
      )
      if order.trouble is some(trouble) { text.add(" ({trouble})") }
      text.add("\n")
    }
  }

  text
}

table advice(is_called_off: Bool, state: State) -> Str {
  true  | :uncertain => "ask whether it went through, and cancel it if so"
  true  | _          => "cancel it or return the part"
  false | :confirmed => "get the repair's other parts, or cancel it"
  false | _          => "ask for its status before ordering it again"
}

spec fn has_row_for(repair: Repair, order: Order) -> Bool {
  any csv.Writer.write_row(_, cells) returned _ {
    cells.size == 8
      and cells[0] == repair.name
      and cells[1] == order.part
      and cells[4] == order.reference
  }
}

spec fn has_open_orders_listed(repair: Repair) -> Bool {
  every order in repair.orders {
    if order.state is :uncertain | :pending
        or (order.state is :confirmed
          and repair.orders.any(other => other.state is not :confirmed)) {
      has_row_for(repair, order)
    }
  }
}

pub const follow_up_columns: List<Text> = [
  "repair", "part", "quantity", "supplier", "reference", "state", "to do", "last problem",
]

// A CSV file for the clerk, with a row for each order that's still uncertain or uncanceled.
pub fn follow_up_list(repairs: [Repair]) -> Text {
  claim every repair in repairs { has_open_orders_listed(repair) }

  var sheet = csv.Writer.for_people(',', [:words, :words, :general, :general, :words])
  sheet.write_row(follow_up_columns)
  for repair in repairs {
    is_called_off = repair.is_called_off()
    loose_ends = repair.loose_ends()
    for written, order in loose_ends {
      invariant every earlier in loose_ends[..written] { has_row_for(repair, earlier) }

      sheet.write_row([
        repair.name,
        order.part,
        "{order.quantity}",
        order.supplier.name,
        order.reference,
        describe(order.state),
        advice(is_called_off, order.state),
        order.trouble else "",
      ])
    }
  }

  sheet.take_text()
}
