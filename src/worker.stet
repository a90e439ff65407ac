// Places the repairs' orders. Each order has a task of its own, which alone changes it.
import backoff
import semaphore
import tasks
import ./orders { Order, State, Supplier }
import ./progress {
  Progress, ThisRepair, await_other_orders, is_told_to_stop, sleep_unless_called_off,
  sleep_unless_stopped,
}
import ./records
import ./repairs { Repair }
import ./suppliers { Answer, Suppliers }

const max_repairs_at_once = 256
const max_calls_per_supplier = 16
const max_sends = 5
const max_questions = 15  // With their pauses, these take about five and a half minutes.
const max_cancels = 15
const first_pause = 1s
const longest_pause = 30s

// Each supplier has its own turns, so that a slow one doesn't use up the other's.
shared port TurnsAtA = semaphore.Semaphore
shared port TurnsAtB = semaphore.Semaphore

// Only the first `listed_count` repairs get new orders. The rest are just checked and canceled.
// Once it's canceled it makes no more calls, and an order that was being placed stays uncertain.
// Fails, and stops all the work, if the records can't be written.
pub fn work(services: Suppliers, edit repairs: [Repair], listed_count: Size) {
  with TurnsAtA = semaphore.Semaphore.new(max_calls_per_supplier),
      TurnsAtB = semaphore.Semaphore.new(max_calls_per_supplier) {
    tasks.each(edit repairs, max_tasks: max_repairs_at_once, (index, repair) => {
      work_on(services, edit repair, may_order: index < listed_count)
    })
  }
}

fn work_on(services: Suppliers, edit repair: Repair, may_order: Bool) {
  // A repair's orders share a Progress that's made from it, and that no other repair can reach.
  claim Progress.of.calls.size == 1
  claim before Progress.of(given) { given == old repair }

  with ThisRepair = Progress.of(repair) {
    tasks.each(edit repair.orders, (_, order) => see_through(services, edit order, may_order))
  }
}

spec fn is_same_purchase(one: Order, other: Order) -> Bool {
  one.reference == other.reference
    and one.supplier == other.supplier
    and one.part == other.part
    and one.quantity == other.quantity
}

// Whether a supplier has said that the order is unavailable or canceled.
spec fn is_reported_lost() -> Bool {
  Suppliers.place returned :reported(:unavailable | :canceled)
    or Suppliers.status returned :reported(:unavailable | :canceled)
    or Suppliers.cancel returned :reported(:unavailable | :canceled)
}

spec fn is_reported_confirmed() -> Bool {
  Suppliers.place returned :reported(:confirmed)
    or Suppliers.status returned :reported(:confirmed)
    or Suppliers.cancel returned :reported(:confirmed)
}

// Whether an order that has become confirmed, unavailable or canceled was reported to be.
spec fn is_suppliers_word(state: State, initial: State) -> Bool {
  state == initial or match state {
    :confirmed => is_reported_confirmed()
    :unavailable | :canceled => is_reported_lost()
    else => true
  }
}

spec fn is_any_loss_passed_on() -> Bool { not is_reported_lost() or ThisRepair.call_off called }

spec fn no_send_is_in_doubt() -> Bool {
  after Suppliers.place(_, _) returned answer {
    answer is :busy(_) | :refused(_) or Suppliers.status returned :reported(:no_such_order)
  }
}

// Whether the supplier denied having the order, in a call that began after the clock had been read
// twice, at least 30 s apart.
spec fn is_denied_after_wait() -> Bool {
  any read_clock() returned start {
    not after read_clock() returned now {
      not (now - start >= 30s
        and (Suppliers.status returned :reported(:no_such_order)
          or Suppliers.cancel returned :reported(:no_such_order)))
    }
  }
}

// Whether no earlier send can have gone through or be on its way. `initial` is the state in which
// earlier runs left the order.
spec fn is_free_to_send(initial: State) -> Bool {
  (initial is :not_ordered or is_denied_after_wait())
    and after Suppliers.place(_, _) returned answer {
      answer is :busy(_) | :refused(_) or is_denied_after_wait()
    }
}

// An order's own task cancels it, after any call that placed it has ended. So a confirmation that
// comes after the repair was called off can't be missed.
fn see_through(services: Suppliers, edit order: Order, may_order: Bool) {
  // An order that an earlier run sent isn't sent again until its supplier has denied having it.
  claim before Suppliers.place(_, _) {
    (old order).state is :not_ordered or Suppliers.status returned :reported(:no_such_order)
  }

  // Nor is one that this run sent, unless the answer showed that it wasn't taken.
  claim before Suppliers.place(_, _) { no_send_is_in_doubt() }

  // The denial counts only if it was asked for 30 s after the send had ended, or after this run
  // took the order up. Nor do the records free an order for a later run any sooner.
  claim before Suppliers.place(_, _) { is_free_to_send((old order).state) }
  claim before records.save_state(_, state) {
    state is not :not_ordered or is_free_to_send((old order).state)
  }

  // Each time that it's sent, the records' latest word on it is that it's uncertain.
  claim before Suppliers.place(_, _) {
    last records.save_state(_, state) returned _ and state is :uncertain
  }

  // The state that's left for the report and the list is true to what the supplier said. So a part
  // isn't counted as there, and an order isn't dropped from the list, on anyone else's word.
  claim is_suppliers_word(order.state, (old order).state)
  claim if order.state is :not_ordered { is_free_to_send((old order).state) }

  claim if not may_order { Suppliers.place never called }

  // An order is canceled only once its own repair has been called off.
  claim before Suppliers.cancel(_, _) { ThisRepair.is_called_off returned true }

  // A repair is called off only at a supplier's word about one of its own orders.
  claim before ThisRepair.call_off() { is_reported_lost() }
  claim before Suppliers.place(_, named) { is_same_purchase(named, old order) }
  claim before Suppliers.status(_, named) { is_same_purchase(named, old order) }
  claim before Suppliers.cancel(_, named) { is_same_purchase(named, old order) }
  claim before records.save_state(reference, _) { reference == (old order).reference }

  // An order that's lost calls its repair off before the others stop waiting for it.
  claim before await_other_orders() { is_any_loss_passed_on() }

  // Each order waits for the others, isn't placed after that, and is withdrawn if the repair has
  // been called off by then.
  claim before Suppliers.place(_, _) { not await_other_orders called }
  claim if succeeds { await_other_orders called }
  claim if succeeds {
    after await_other_orders() returned _ {
      ThisRepair.is_called_off returned false or withdraw returned _
    }
  }

  // Nothing is placed after a stop. The worker looks for one after each save, and just before it
  // sends.
  claim before Suppliers.place(_, _) {
    last is_told_to_stop returned false
      and after records.save_state(_, _) returned _ { sleep_unless_called_off returned true }
  }

  await_decision(services, edit order, 0s)  // An earlier run may have sent it.
  if may_order and order.state is :not_ordered { obtain(services, edit order) }
  await_other_orders()
  if ThisRepair.is_called_off() { withdraw(services, edit order) }
}

// Works on an order until its supplier has decided, its repair is called off or it's time to give
// up.
fn obtain(services: Suppliers, edit order: Order) {
  proved require order.state is :not_ordered
  claim if succeeds { is_any_loss_passed_on() }
  claim is_suppliers_word(order.state, :not_ordered)
  claim if order.state is :not_ordered { is_free_to_send(:not_ordered) }

  for attempt in 1..=max_sends {
    invariant is_free_to_send(:not_ordered)
    invariant order.state is :not_ordered and is_any_loss_passed_on()

    answer = place(services, edit order) else return
    await_decision(services, edit order, answer.retry_after())
    if order.state is not :not_ordered or answer is :refused(_) { return }
    if attempt < max_sends and not sleep_unless_called_off(pause(attempt, answer.retry_after())) {
      return
    }
  }
}

fn place(services: Suppliers, edit order: Order) -> Answer? {
  claim if succeeds { is_any_loss_passed_on() }

  // An order is in the records before it's sent.
  claim before Suppliers.place(_, sent) {
    records.save_state(sent.reference, :uncertain) returned _
  }

  answer = try in_turn(order.supplier, () => {
    if ThisRepair.is_called_off() { return none }

    // This is saved first, since the program could be killed at any time during the call.
    records.save_state(order.reference, :uncertain)
    order.state = :uncertain

    // Give a stop that came as the save ended the chance to be noticed.
    if not sleep_unless_called_off(1ms) {
      move_to(edit order, :not_ordered)
      return none
    }

    services.place(order)
  })

  if answer is :busy(_) | :refused(_) { move_to(edit order, :not_ordered) }
  learn(edit order, answer, waited: 0s)
  answer
}

// Asks about an order for as long as it's uncertain or pending.
fn await_decision(services: Suppliers, edit order: Order, first_retry_after: Duration) {
  claim is_suppliers_word(order.state, (old order).state)
  claim if order.state is :not_ordered {
    (old order).state is :not_ordered or is_denied_after_wait()
  }

  claim if succeeds { is_any_loss_passed_on() }
  claim if order.state is :not_ordered {
    (old order).state is :not_ordered or Suppliers.status returned :reported(:no_such_order)
  }

  started = read_clock()
  var retry_after = first_retry_after
  for attempt in 1..=max_questions {
    invariant is_any_loss_passed_on() and is_suppliers_word(order.state, (old order).state)

    if order.state is not :uncertain | :pending { return }
    if not sleep_unless_called_off(pause(attempt, retry_after)) { return }

    waited = read_clock() - started
    answer = in_turn(order.supplier, () => services.status(order)) else return
    learn(edit order, answer, waited)
    if answer is :refused(_) { return }
    retry_after = answer.retry_after()
  }
}

// Cancels an order, again and again if need be, until nothing can be owed for it.
fn withdraw(services: Suppliers, edit order: Order) {
  // It gives up only if the supplier refuses, after 15 tries, or at a stop.
  claim if succeeds and order.state.may_stand {
    Suppliers.cancel returned :refused(_)
      or Suppliers.cancel.calls.size == 15
      or in_turn returned none
      or sleep_unless_stopped returned false
  }

  // And only the supplier's word shows that nothing is owed.
  claim if (old order).state.may_stand and not order.state.may_stand {
    Suppliers.cancel returned :reported(:canceled | :unavailable | :no_such_order)
  }

  claim is_suppliers_word(order.state, (old order).state)
  claim if order.state is :not_ordered {
    (old order).state is :not_ordered or is_denied_after_wait()
  }

  if not order.state.may_stand { return }

  started = read_clock()
  for attempt in 1..=max_cancels {
    invariant order.state.may_stand and is_suppliers_word(order.state, (old order).state)

    waited = read_clock() - started
    answer = in_turn(order.supplier, () => services.cancel(order)) else return
    learn(edit order, answer, waited)
    if not order.state.may_stand or answer is :refused(_) or attempt == max_cancels { return }
    if not sleep_unless_stopped(pause(attempt, answer.retry_after())) { return }
  }
}

fn learn(edit order: Order, answer: Answer, waited: Duration) {
  order.trouble = match answer {
    :reported(:no_such_order) => order.trouble else "the supplier has no such order"
    :reported(_) => none
    :busy(trouble) | :refused(trouble) | :unknown(trouble) => trouble.reason
  }

  if answer is :reported(status) {
    move_to(edit order, order.state.after_report(status, waited))
  }
}

fn move_to(edit order: Order, state: State) {
  if state == order.state { return }
  order.state = state
  records.save_state(order.reference, state)

  // Nothing is canceled until the reason is saved, so a later run can't take the repair up again.
  if state.is_lost { ThisRepair.call_off() }
}

// Claims name this function, since the HTTP client reads the clock too.
fn read_clock() -> MonotonicTime {
  claim Clock.monotonic returned result

  Clock.monotonic()
}

fn pause(attempts_made: Int, retry_after: Duration) -> Duration {
  max(backoff.delay_after(attempts_made, first_pause, longest_pause), retry_after)
}

// Makes a call once the supplier has room for one. Returns none if it wasn't made.
fn in_turn<E>(supplier: Supplier, call: fn() -> Answer? fails E) -> Answer? {
  {
    match supplier {
      :a => semaphore.with_permit(TurnsAtA, call)
      :b => semaphore.with_permit(TurnsAtB, call)
    }
  } catch tasks.CancelReason(_) {
    none
  }
}
