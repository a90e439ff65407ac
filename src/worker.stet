// Places the repairs' orders. Each order has a task of its own, which alone changes it.
import semaphore
import tasks
import ./orders { Order, Supplier }
import ./repairs { Repair }
import ./suppliers { Answer, Suppliers }

const max_repairs_at_once = 256
const max_calls_per_supplier = 16

// Each supplier has its own turns, so that a slow one doesn't use up the other's.
shared port TurnsAtA = semaphore.Semaphore
shared port TurnsAtB = semaphore.Semaphore

pub fn work(services: Suppliers, edit repairs: [Repair]) {
  with TurnsAtA = semaphore.Semaphore.new(max_calls_per_supplier),
      TurnsAtB = semaphore.Semaphore.new(max_calls_per_supplier) {
    tasks.each(edit repairs, max_tasks: max_repairs_at_once, (_, repair) => {
      tasks.each(edit repair.orders, (_, order) => { _ = place(services, edit order) })
    })
  }
}

// Makes a call once the supplier has room for one. Returns none if it wasn't made.
fn in_turn<E>(supplier: Supplier, call: fn() -> Answer? fails E) -> Answer? {
  {
    match supplier {
      :a => semaphore.with_permit(TurnsAtA, call)
      :b => semaphore.with_permit(TurnsAtB, call)
    }
  } catch tasks.CancelReason(_) {
    none
  }
}

fn place(services: Suppliers, edit order: Order) -> Answer? {
  answer = try in_turn(order.supplier, () => services.place(order))
  order.trouble = answer.trouble()?.reason
  order.state = match answer {
    :reported(status) => orders.State.uncertain.after_report(status, 0s)
    :busy(_) | :refused(_) => :not_ordered
    :unknown(_) => :uncertain
  }

  answer
}
