// Joins the clerk's file with what earlier runs have done.
import system
import ./orders { Order }
import ./repairs { Repair, name_key }

pub data ChangedOrder { repair: Text, order: Order }

pub ChangedOrder is Shown {
  fn text(self) -> LogLine {
    order = @order
    system.unquoted_line(
      "{@repair} already has an order for {order.quantity} x {order.part} from {order.supplier.name}, so that row can't be changed or removed"
    )
  }
}

// Returns the repairs to work on, with each order in the state that it has reached. The listed ones
// come first, and then any others that have loose ends, so that a new file can't hide those.
pub fn resume(listed: [Repair], earlier: Map<Text, Repair>) -> List<Repair> {
  var jobs = copy listed
  for edit repair in jobs {
    if earlier.get(name_key(repair.name)) is some(past) { carry_over(edit repair, past) }
  }

  listed_keys = Set.of(listed.map(repair => name_key(repair.name)))
  for key, past in earlier {
    if not listed_keys.has(key) and not past.loose_ends().is_empty() { jobs.push(past) }
  }

  for edit repair in jobs {
    if repair.outcome() is :incomplete { recheck(edit repair) }
  }

  jobs
}

// Does the same for records that have lost their end. Any order may have been sent without their
// showing it, so each is uncertain until its supplier has been asked.
pub fn resume_after_loss(listed: [Repair], earlier: Map<Text, Repair>) -> List<Repair> {
  var doubted = copy earlier
  for _, edit past in doubted { doubt_unsent(edit past) }
  var jobs = resume(listed, doubted)
  for edit repair in jobs { doubt_unsent(edit repair) }
  jobs
}

fn doubt_unsent(edit repair: Repair) {
  for edit order in repair.orders {
    if order.state is :not_ordered { order.state = :uncertain }
  }
}

fn carry_over(edit repair: Repair, past: Repair) {
  // An order that an earlier run sent is still listed, and isn't taken for a new one.
  claim if succeeds {
    every sent in past.orders {
      if sent.state is not :not_ordered {
        repair.orders.any(order => order.reference == sent.reference)
          and every order in repair.orders {
            if order.reference == sent.reference { order.state is not :not_ordered }
          }
      }
    }
  }

  sent_orders = past.orders.filter(order => order.state is not :not_ordered)
  for sent in sent_orders {
    if not repair.orders.any(order => is_same_purchase(order, sent)) {
      fail ChangedOrder { repair: repair.name, order: sent }
    }
  }

  for edit order in repair.orders {
    if sent_orders.first_where(sent => sent.reference == order.reference) is some(sent) {
      order.state = sent.state
    }
  }

  // The file may have dropped the part that it lacked, so that it now looks ready.
  if past.outcome() is :incomplete { recheck(edit repair) }
}

fn is_same_purchase(one: Order, other: Order) -> Bool {
  one.reference == other.reference
    and one.supplier == other.supplier
    and one.quantity == other.quantity
}

// The clerk may have canceled an incomplete repair's orders by phone, so they're confirmed anew.
fn recheck(edit repair: Repair) {
  for edit order in repair.orders {
    if order.state is :confirmed { order.state = :pending }
  }
}
