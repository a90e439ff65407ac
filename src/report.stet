// What the clerk is told.
import csv
import ./orders { State }
import ./repairs { Repair }

table describe(state: State) -> Str {
  :not_ordered => "not ordered"
  :uncertain   => "uncertain"
  :pending     => "awaiting confirmation"
  :confirmed   => "confirmed"
  :unavailable => "unavailable"
  :canceled    => "canceled"
}

// Says how each repair ended, with a line for each of its parts.
pub fn summary(repairs: [Repair]) -> Text {
  var text = ""
  for repair in repairs {
    text.add("{repair.name}: {repair.outcome().label}\n")
    for order in repair.orders {
      text.add(
        "  {order.quantity} x {order.part} from {order.supplier.name}: {describe(order.state)}"
      )
      if order.trouble is some(trouble) { text.add(" ({trouble})") }
      text.add("\n")
    }
  }

  text
}

table advice(is_called_off: Bool, state: State) -> Str {
  true  | :uncertain => "ask whether it went through, and cancel it if so"
  true  | _          => "cancel it or return the part"
  false | :confirmed => "get the repair's other parts, or cancel it"
  false | _          => "ask for its status before ordering it again"
}

// A CSV file for the clerk, with a row for each order that's still uncertain or uncanceled.
pub fn follow_up_list(repairs: [Repair]) -> Text {
  var sheet = csv.Writer.for_people(',', [:words, :words, :general, :general, :words])
  sheet.write_row([
    "repair", "part", "quantity", "supplier", "reference", "state", "to do", "last problem",
  ])
  for repair in repairs {
    is_called_off = repair.is_called_off()
    for order in repair.loose_ends() {
      sheet.write_row([
        repair.name,
        order.part,
        "{order.quantity}",
        order.supplier.name,
        order.reference,
        describe(order.state),
        advice(is_called_off, order.state),
        order.trouble else "",
      ])
    }
  }

  sheet.take_text()
}
