// The shop's records: a log of what was ordered, from which a later run carries on.
import bytes { Bytes }
import error
import io
import tasks
import server/wal
import ./orders { Order, State }
import ./repairs { Repair, name_key }
import ./tally { Tally }

type Entry =
  | listed(List<Repair>)  // These replace any earlier repairs with the same names.
  | changed(reference: Text, state: State)

Entry is Bytes { is_saved = true }

pub shared port Records = Journal { add_state, save_tally }

pub type Journal {
  tally: Tally,        // Of every entry that has been added.
  saved_tally: Tally,  // Of those that are known to be on the disk.
  tally_file: io.File,
  pub readonly may_lack_sends: Bool,  // An order that `earlier` doesn't show as sent may have been.
  pub readonly earlier: Map<Text, Repair>,  // As earlier runs left them, by their name_key.
}
  claim every key, repair in @earlier { key == name_key(repair.name) }
  claim every _, repair in @earlier { repair.are_references_distinct() }

// No other run can open the folder until this one ends.
pub fn open(folder: Path) -> (Journal, wal.Writer) {
  // Starting afresh in a folder whose name was mistyped would buy everything again.
  if not io.exists(folder) {
    fail error.other("the records folder doesn't exist. If this is the first run, make it")
  }

  tally_path: Path = "{folder}/orders.tally"
  make_tally_if_missing(tally_path, folder)

  // The log won't open if it's shorter than this file says. The tally shows the same loss, after a
  // kill too, and lets the run carry on.
  io.remove("{folder}/orders.end", durable: false)

  var history = History {}
  var log = wal.open(folder, "orders", record => history.replay(record))
  log.disable_checkpoints()
  tally_file = io.open_to_write(tally_path, create: false)
  loss = history.tally.loss_since(tally_file.read_all())
  if loss is :repairs {
    fail error.other(
      "the records are damaged, and have lost some repairs. To ask the suppliers about those, list every recent repair in the file, empty orders.tally in the records folder, and run this again"
    )
  }

  journal = Journal {
    tally: history.tally,
    saved_tally: history.tally,
    tally_file,
    may_lack_sends: loss is not :nothing,
    earlier: history.repairs,
  }

  (journal, log)
}

// New records get their tally before their log. So a log that's found without one may have lost
// anything, and gets an empty file, which doesn't vouch for it.
fn make_tally_if_missing(path: Path, folder: Path) {
  if io.exists(path) { return }

  has_log = io.exists("{folder}/orders.0") or io.exists("{folder}/orders.1")
  contents: List<u8> = if has_log { [] } else { Tally {}.encode() }
  io.save_new(path, contents) catch io.Error { reason: :exists, .. } {}  // Another run made it.
}

// Adds those of the repairs that are new or have changed. They reach the disk before any later
// state does.
pub fn Journal.save_repairs(edit self, jobs: [Repair]) {
  claim if succeeds {
    every job in jobs {
      @earlier.get(name_key(job.name)) == job
        or any Journal.add(_, entry) returned _ { entry is :listed(listed) and listed.has(job) }
    }
  }

  changed = jobs.filter(repair => @earlier.get(name_key(repair.name)) != repair)
  if not changed.is_empty() { _ = @add(:listed(changed)) }
}

// Runs `work` while another task syncs the log. A sync that held up every task would hold up the
// news of a stop too. This task outlasts a stop, so that `work` can still save what it knows.
pub fn while_syncing<R>(work: fn() -> R) -> R {
  finished = tasks.Notify.new()
  (outcome, _) = tasks.all(
    () => {
      answer = work()
      finished.wake_all()
      answer
    },
    () => tasks.uncanceled(forever, () => {
      tasks.cancel_on_wake(finished, () => wal.run_writer(_ => false, _ => true))
    }),
  )

  outcome
}

// Returns once the state, and every entry before it, is on the disk. Call it in while_syncing.
pub fn save_state(reference: Str, state: State) {
  claim if succeeds {
    any Records.add_state(added_reference, added_state) returned added {
      added_reference == reference
        and added_state == state
        and wal.wait_synced(added.0) returned true
    }
  }

  // A tally that got ahead of the disk would make a power cut look like damage.
  claim before Records.save_tally(saved) {
    any Records.add_state(_, _) returned added {
      added.1 == saved and wal.wait_synced(added.0) returned true
    }
  }

  (number, tally) = Records.add_state(reference, state)
  if not tasks.uncanceled(forever, () => wal.wait_synced(number)) {
    fail error.other("the disk didn't confirm a write")
  }

  Records.save_tally(tally)
}

// Returns the entry's number in the log, and the tally up to it.
fn Journal.add_state(edit self, reference: Str, state: State) -> (Int, Tally) fails error.Error {
  claim if succeeds {
    any Journal.add(_, entry) returned number {
      number == result.0
        and entry is :changed(added_reference, added_state)
        and added_reference == reference
        and added_state == state
    }
  }

  number = @add(:changed(reference, state))
  (number, @tally)
}

fn Journal.save_tally(edit self, tally: Tally) fails error.Error {
  if tally.changes <= @saved_tally.changes { return }  // A later entry's task got here first.
  @saved_tally = tally

  // This isn't synced, which would double the time that a save takes.
  tasks.uncanceled(forever, () => @tally_file.write_at(0, tally.encode())) catch e {
    fail error.other("{e}")
  }
}

fn Journal.add(edit self, entry: Entry) -> Int {
  claim if succeeds {
    any wal.write(record) returned number { number == result and bytes.spells(record, entry) }
  }

  number = tasks.uncanceled(forever, () => wal.write(bytes.encode(entry))) catch e {
    fail error.other("the log can't be added to: {e}")
  }

  count(edit @tally, entry)
  number
}

fn count(edit tally: Tally, entry: Entry) {
  match entry {
    :listed(_) => tally.listings += 1
    :changed(_, _) => tally.changes += 1
  }
}

type History {
  tally: Tally = Tally {},
  repairs: Map<Text, Repair> = Map(),
  // For each reference, its repair's key and its index there.
  places: Map<Text, (Text, Int)> = Map(),
}
  // Every repair can be found by its name, and every order by its reference.
  claim every key, repair in @repairs { key == name_key(repair.name) }
  claim every key, repair in @repairs {
    every index, order in repair.orders {
      @places.get(order.reference) is some((its_key, its_index))
        and its_key == key
        and its_index == index
    }
  }

// Whether `now` has these repairs under their names, and every other one as `was` has it.
spec fn is_relisted(now: Map<Text, Repair>, was: Map<Text, Repair>, listed: [Repair]) -> Bool {
  every key: Text {
    if any repair in listed { name_key(repair.name) == key } {
      any repair in listed { name_key(repair.name) == key and now.get(key) == repair }
    } else {
      now.get(key) == was.get(key)
    }
  }
}

// Whether `now` is just `was`, with the order that has this reference in this state.
spec fn is_changed(
  now: Map<Text, Repair>,
  was: Map<Text, Repair>,
  reference: Str,
  state: State,
) -> Bool {
  now.size == was.size and every key, past in was {
    now.get(key) is some(repair)
      and repair.name == past.name
      and repair.orders.size == past.orders.size
      and every index, order in past.orders {
        repair.orders[index]
          == if order.reference == reference { Order { ..order, state } } else { order }
      }
  }
}

// Returns false if the record makes no sense.
fn History.replay(edit self, record: [u8]) -> Bool {
  // A record is read back as the entry that was saved, and has that effect and no other.
  claim every entry: Entry {
    if result and bytes.spells(record, entry) {
      match entry {
        :listed(listed) => is_relisted(@repairs, old @repairs, listed)
        :changed(reference, state) => is_changed(@repairs, old @repairs, reference, state)
      }
    }
  }

  entry = bytes.try_decode<Entry>(record) else return false
  count(edit @tally, entry)
  match entry {
    :listed(listed) => @list_all(listed)
    :changed(reference, state) => @change(reference, state)
  }
}

fn History.list_all(edit self, listed: [Repair]) -> Bool {
  claim if result { is_relisted(@repairs, old @repairs, listed) }

  for repair in listed {
    if not @list(repair) { return false }
  }

  true
}

// Refuses a repair if one of its references would name two orders.
fn History.list(edit self, repair: Repair) -> Bool {
  claim if result { @repairs.get(name_key(repair.name)) == repair }
  claim every other: Text {
    other == name_key(repair.name) or @repairs.get(other) == (old @repairs).get(other)
  }

  key = name_key(repair.name)
  if not repair.has_distinct_references() { return false }
  if repair.orders.any(order => @places.get(order.reference) is some((owner, _)) and owner != key) {
    return false
  }

  for index, order in repair.orders {
    invariant every i in 0..index {
      @places.get(repair.orders[i].reference) is some((its_key, its_index))
        and its_key == key
        and its_index == i
    }

    invariant every reference, place in old @places {
      if place.0 != key { @places.get(reference) == place }
    }

    @places[order.reference] = (key, index)
  }

  @repairs[key] = repair
  true
}

fn History.change(edit self, reference: Str, state: State) -> Bool {
  claim result == any _, repair in old @repairs {
    any order in repair.orders { order.reference == reference }
  }

  claim if result { is_changed(@repairs, old @repairs, reference, state) }

  (key, index) = @places.get(reference) else return false
  edit repair = @repairs.get(key) else return false
  edit order = repair.orders.get(index) else return false
  if order.reference != reference { return false }
  order.state = state
  true
}
