// The shop's records: a log of what was ordered, from which a later run carries on.
import bytes { Bytes }
import error
import io
import server/wal
import ./orders { State }
import ./repairs { Repair, name_key }

type Entry =
  | listed(List<Repair>)  // These replace any earlier repairs with the same names.
  | changed(reference: Text, state: State)

Entry is Bytes { is_saved = true }

// An entry is on the disk by the time that its call returns, and no other task runs meanwhile.
pub shared port Records = Journal { save_state }

pub type Journal {
  log: wal.BlockingLog,
  pub readonly earlier: Map<Text, Repair>,  // As earlier runs left them, by their name_key.
}

// No other run can open the folder until this one ends.
pub fn open(folder: Path) -> Journal {
  // Starting afresh in a folder whose name was mistyped would buy everything again.
  if not io.exists(folder) {
    fail error.other("the records folder doesn't exist. If this is the first run, make it")
  }

  var history = History {}
  log = wal.open_blocking(folder, "orders", record => history.replay(record))
  Journal { log, earlier: history.repairs }
}

// Saves those of the repairs that are new or have changed.
pub fn Journal.save_repairs(edit self, jobs: [Repair]) {
  changed = jobs.filter(repair => @earlier.get(name_key(repair.name)) != repair)
  if not changed.is_empty() { @add(:listed(changed)) }
}

fn Journal.save_state(edit self, reference: Str, state: State) fails error.Error {
  @add(:changed(reference, state))
}

fn Journal.add(edit self, entry: Entry) { as_cleanup(() => @log.append(bytes.encode(entry))) }

type History {
  repairs: Map<Text, Repair> = Map(),
  // For each reference, its repair's key and its index there.
  places: Map<Text, (Text, Int)> = Map(),
}

// Returns false if the record makes no sense.
fn History.replay(edit self, record: [u8]) -> Bool {
  entry = bytes.try_decode<Entry>(record) else return false
  match entry {
    :listed(listed) => for repair in listed {
      key = name_key(repair.name)
      for index, order in repair.orders { @places[order.reference] = (key, index) }
      @repairs[key] = repair
    }
    :changed(reference, state) => {
      (key, index) = @places.get(reference) else return false
      edit repair = @repairs.get(key) else return false
      edit order = repair.orders.get(index) else return false
      if order.reference != reference { return false }
      order.state = state
    }
  }

  true
}
