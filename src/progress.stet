// What the tasks of one repair's orders know of each other.
import tasks
import ./repairs { Repair }

pub type Progress { called_off: Bool, orders_at_work: Size, changed: tasks.Notify }
  // A repair that has been called off stays so.
  claim every method {
    if old @called_off { @called_off }
  }
  claim every method except [call_off] { @called_off == old @called_off }

pub shared port ThisRepair = Progress { call_off, is_called_off, finish_order, is_decided, notify }

pub fn Progress.of(repair: Repair) -> Progress {
  claim result.called_off == any order in repair.orders { order.state is :unavailable | :canceled }
  claim result.orders_at_work == repair.orders.size

  Progress {
    called_off: repair.is_called_off(),
    orders_at_work: repair.orders.size,
    changed: tasks.Notify.new(),
  }
}

fn Progress.call_off(edit self) {
  claim @called_off

  if not @called_off { @changed.wake_all() }
  @called_off = true
}

fn Progress.finish_order(edit self) {
  @orders_at_work -= 1
  if @orders_at_work == 0 { @changed.wake_all() }
}

fn Progress.is_called_off(self) -> Bool {
  claim result == @called_off

  @called_off
}

fn Progress.is_decided(self) -> Bool { @called_off or @orders_at_work == 0 }
fn Progress.notify(self) -> tasks.Notify { @changed }

// Returns true if the time has passed and the repair still wants its parts.
pub fn sleep_unless_called_off(time: Duration) -> Bool {
  not ThisRepair.notify().wait_until(time, () => ThisRepair.is_called_off())
    and not is_told_to_stop()
}

// Returns true if the time has passed.
pub fn sleep_unless_stopped(time: Duration) -> Bool { tasks.sleep(time) is :woke }

// Claims can ask about this function's calls, and not about those in `tasks`.
pub fn is_told_to_stop() -> Bool { tasks.is_canceled() }

// Waits until the repair is called off, or no order is left that could call it off.
pub fn await_other_orders() {
  ThisRepair.finish_order()
  _ = ThisRepair.notify().wait_until(forever, () => ThisRepair.is_decided())
}
