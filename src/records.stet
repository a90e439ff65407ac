// The shop's records: a log of what was ordered, from which a later run carries on.
import bytes { Bytes }
import error
import io
import server/wal
import ./orders { State }
import ./repairs { Repair, name_key }
import ./tally { Tally }

type Entry =
  | listed(List<Repair>)  // These replace any earlier repairs with the same names.
  | changed(reference: Text, state: State)

Entry is Bytes { is_saved = true }

// An entry is on the disk by the time that its call returns, and no other task runs meanwhile.
pub shared port Records = Journal { save_state }

pub type Journal {
  log: wal.BlockingLog,
  tally: Tally,
  tally_file: io.File,
  pub readonly may_lack_sends: Bool,  // An order that `earlier` doesn't show as sent may have been.
  pub readonly earlier: Map<Text, Repair>,  // As earlier runs left them, by their name_key.
}

// No other run can open the folder until this one ends.
pub fn open(folder: Path) -> Journal {
  // Starting afresh in a folder whose name was mistyped would buy everything again.
  if not io.exists(folder) {
    fail error.other("the records folder doesn't exist. If this is the first run, make it")
  }

  var history = History {}
  log = wal.open_blocking(folder, "orders", record => history.replay(record))
  tally_file = as_cleanup(() => open_tally("{folder}/orders.tally", history.tally))
  loss = history.tally.loss_since(as_cleanup(() => tally_file.read_all()))
  if loss is :repairs {
    fail error.other(
      "the records are damaged, and have lost some repairs. To ask the suppliers about those, list every recent repair in the file, empty orders.tally in the records folder, and run this again"
    )
  }

  Journal {
    log,
    tally: history.tally,
    tally_file,
    may_lack_sends: loss is not :nothing,
    earlier: history.repairs,
  }
}

fn open_tally(path: Path, current: Tally) -> io.File {
  if not io.exists(path) { io.save(path, current.encode()) }
  io.open_to_write(path, create: false)
}

// Saves those of the repairs that are new or have changed.
pub fn Journal.save_repairs(edit self, jobs: [Repair]) {
  changed = jobs.filter(repair => @earlier.get(name_key(repair.name)) != repair)
  if not changed.is_empty() { @add(:listed(changed)) }
}

fn Journal.save_state(edit self, reference: Str, state: State) fails error.Error {
  @add(:changed(reference, state))

  // This isn't synced, which would double the time that a save takes.
  as_cleanup(() => @tally_file.write_at(0, @tally.encode())) catch e { fail error.other("{e}") }
}

fn Journal.add(edit self, entry: Entry) {
  as_cleanup(() => @log.append(bytes.encode(entry)))
  count(edit @tally, entry)
}

fn count(edit tally: Tally, entry: Entry) {
  match entry {
    :listed(_) => tally.listings += 1
    :changed(_, _) => tally.changes += 1
  }
}

type History {
  tally: Tally = Tally {},
  repairs: Map<Text, Repair> = Map(),
  // For each reference, its repair's key and its index there.
  places: Map<Text, (Text, Int)> = Map(),
}

// Returns false if the record makes no sense.
fn History.replay(edit self, record: [u8]) -> Bool {
  entry = bytes.try_decode<Entry>(record) else return false
  count(edit @tally, entry)
  match entry {
    :listed(listed) => for repair in listed {
      key = name_key(repair.name)
      for index, order in repair.orders { @places[order.reference] = (key, index) }
      @repairs[key] = repair
    }
    :changed(reference, state) => {
      (key, index) = @places.get(reference) else return false
      edit repair = @repairs.get(key) else return false
      edit order = repair.orders.get(index) else return false
      if order.reference != reference { return false }
      order.state = state
    }
  }

  true
}
