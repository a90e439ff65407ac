// What the tasks of one repair's orders know of each other.
import tasks
import ./repairs { Repair }

pub type Progress { called_off: Bool, orders_at_work: Size, changed: tasks.Notify }

pub shared port ThisRepair = Progress { call_off, is_called_off, finish_order, is_decided, notify }

pub fn Progress.of(repair: Repair) -> Progress {
  Progress {
    called_off: repair.is_called_off(),
    orders_at_work: repair.orders.size,
    changed: tasks.Notify.new(),
  }
}

fn Progress.call_off(edit self) {
  if not @called_off { @changed.wake_all() }
  @called_off = true
}

fn Progress.finish_order(edit self) {
  @orders_at_work -= 1
  if @orders_at_work == 0 { @changed.wake_all() }
}

fn Progress.is_called_off(self) -> Bool { @called_off }
fn Progress.is_decided(self) -> Bool { @called_off or @orders_at_work == 0 }
fn Progress.notify(self) -> tasks.Notify { @changed }

// Returns true if the time has passed and the repair still wants its parts.
pub fn sleep_unless_called_off(time: Duration) -> Bool {
  not ThisRepair.notify().wait_until(time, () => ThisRepair.is_called_off())
    and not tasks.is_canceled()
}

// Waits until the repair is called off, or no order is left that could call it off.
pub fn await_other_orders() {
  ThisRepair.finish_order()
  _ = ThisRepair.notify().wait_until(forever, () => ThisRepair.is_decided())
}
