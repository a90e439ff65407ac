// Joins the clerk's file with what earlier runs have done.
import system
import ./orders { Order, State }
import ./repairs { Repair, name_key }

pub data ChangedOrder { repair: Text, order: Order }

pub ChangedOrder is Shown {
  fn text(self) -> LogLine {
    order = @order
    system.unquoted_line(
      "{@repair} already has an order for {order.quantity} x {order.part} from {order.supplier.name}, so that row can't be changed or removed"
    )
  }
}

// Whether a job has every order that `past` shows as sent, as the same purchase and in the same
// state, except that a confirmation may be asked for again.
spec fn continues(job: Repair, past: Repair) -> Bool {
  every sent in past.orders {
    if sent.state is not :not_ordered {
      (any order in job.orders {
        order.reference == sent.reference
          and order.supplier == sent.supplier
          and order.quantity == sent.quantity
      })
        and every order in job.orders {
          if order.reference == sent.reference {
            order.state == sent.state or (sent.state is :confirmed and order.state is :pending)
          }
        }
    }
  }
}

// Whether the shop may owe for a part of a repair that can't start.
spec fn is_unsettled(repair: Repair) -> Bool {
  (any order in repair.orders { order.state is :uncertain | :pending | :confirmed })
    and any order in repair.orders { order.state is not :confirmed }
}

// Whether two repairs differ in nothing but their orders' states.
spec fn has_same_rows(one: Repair, other: Repair) -> Bool {
  one.name == other.name and one.orders.size == other.orders.size and every i, order in one.orders {
    other.orders[i] == Order { ..order, state: other.orders[i].state }
  }
}

// Returns the repairs to work on, with each order in the state that it has reached. The listed ones
// come first, and then any others that have loose ends, so that a new file can't hide those.
pub fn resume(listed: [Repair], earlier: Map<Text, Repair>) -> List<Repair> {
  proved require every _, past in earlier { past.are_references_distinct() }

  // Each listed repair is found in the records, so that nothing that was sent is taken for new.
  claim if succeeds {
    result.size >= listed.size and every i, repair in listed {
      has_same_rows(repair, result[i])
        and if earlier.get(name_key(repair.name)) is some(past) { continues(result[i], past) }
    }
  }

  // No order is forgotten, whether or not its repair is still in the file.
  claim if succeeds {
    every _, past in earlier {
      if is_unsettled(past) {
        any job in result { continues(job, past) }
      }
    }
  }

  var jobs = List<Repair>()
  for done, repair in listed {
    invariant jobs.size == done
    invariant every i in 0..done {
      has_same_rows(listed[i], jobs[i])
        and if earlier.get(name_key(listed[i].name)) is some(past) { continues(jobs[i], past) }
    }

    jobs.push(match earlier.get(name_key(repair.name)) {
      some(past) => take_up(repair, past)
      none => repair
    })
  }

  listed_keys = Set.of(listed.map(repair => name_key(repair.name)))
  for key, past in earlier {
    if not listed_keys.has(key) and not past.loose_ends().is_empty() {
      jobs.push(take_up(past, past))
    }
  }

  jobs
}

// Does the same for records that have lost their end. Any order may have been sent without their
// showing it, so each is uncertain until its supplier has been asked.
pub fn resume_after_loss(listed: [Repair], earlier: Map<Text, Repair>) -> List<Repair> {
  proved require every _, past in earlier { past.are_references_distinct() }

  claim if succeeds {
    every job in result {
      every order in job.orders { order.state is not :not_ordered }
    }
  }

  var doubted = copy earlier
  for _, edit past in doubted { doubt_unsent(edit past) }
  var jobs = resume(listed, doubted)
  for edit repair in jobs { doubt_unsent(edit repair) }
  jobs
}

fn doubt_unsent(edit repair: Repair) {
  claim has_same_rows(old repair, repair)
  claim every order in repair.orders { order.state is not :not_ordered }

  for edit order in repair.orders {
    if order.state is :not_ordered { order.state = :uncertain }
  }
}

// Returns a repair with these rows, and with the states that its orders had reached in the past.
fn take_up(rows: Repair, past: Repair) -> Repair {
  claim if succeeds { has_same_rows(rows, result) }
  claim if succeeds and past.are_references_distinct() { continues(result, past) }

  var job = copy rows
  carry_over(edit job, past)

  // It may only look ready because the file has dropped the part that it lacked.
  if job.outcome() is :incomplete or past.outcome() is :incomplete { recheck(edit job) }
  job
}

fn carry_over(edit repair: Repair, past: Repair) {
  // An order that an earlier run sent is still listed, and isn't taken for a new one.
  claim if succeeds {
    every sent in past.orders {
      if sent.state is not :not_ordered {
        repair.orders.any(order => order.reference == sent.reference)
          and every order in repair.orders {
            if order.reference == sent.reference { order.state is not :not_ordered }
          }
      }
    }
  }

  claim has_same_rows(old repair, repair)
  claim if succeeds and past.are_references_distinct() { continues(repair, past) }

  sent_orders = past.orders.filter(order => order.state is not :not_ordered)
  for sent in sent_orders {
    if not repair.orders.any(order => is_same_purchase(order, sent)) {
      fail ChangedOrder { repair: repair.name, order: sent }
    }
  }

  for edit order in repair.orders {
    if sent_orders.first_where(sent => sent.reference == order.reference) is some(sent) {
      order.state = sent.state
    }
  }

  prove if past.are_references_distinct() {
    every sent in sent_orders {
      every order in repair.orders {
        order.reference != sent.reference or order.state == sent.state
      }
    }
  }
}

fn is_same_purchase(one: Order, other: Order) -> Bool {
  one.reference == other.reference
    and one.supplier == other.supplier
    and one.quantity == other.quantity
}

// The clerk may have canceled an incomplete repair's orders by phone, so they're confirmed anew.
fn recheck(edit repair: Repair) {
  claim has_same_rows(old repair, repair)
  claim every i, order in (old repair).orders {
    repair.orders[i].state == if order.state is :confirmed { State.pending } else { order.state }
  }

  for edit order in repair.orders {
    if order.state is :confirmed { order.state = :pending }
  }
}
