// Finds the file's repairs and parts in the records, however the clerk has typed them this time.
import system
import unicode
import ./orders { Order }
import ./repairs { Repair }

pub data AmbiguousName { name: Text }

pub AmbiguousName is Shown {
  fn text(self) -> LogLine {
    system.unquoted_line(
      "the records have two repairs named {@name}, spelled differently, so leave it out of the file"
    )
  }
}

// Whether `job` has the name of any earlier repair that a clerk would take `typed` for.
spec fn is_named_as_before(job: Repair, typed: Repair, earlier: Map<Text, Repair>) -> Bool {
  every _, past in earlier {
    if unicode.name_key(typed.name) == unicode.name_key(past.name) { job.name == past.name }
  }
}

// Gives each repair the name, and each part the reference, that the records know it by.
pub fn as_recorded(listed: [Repair], earlier: Map<Text, Repair>) -> List<Repair> {
  // A retyped repair isn't taken for a new one.
  claim if succeeds {
    result.size == listed.size
      and every i, typed in listed { is_named_as_before(result[i], typed, earlier) }
  }

  keys = keys_by_name(earlier)
  var repairs = List<Repair>()
  for done, typed in listed {
    invariant repairs.size == done

    // Each repair so far has the records' name, if they have one for it.
    invariant every i in 0..done { is_named_as_before(repairs[i], listed[i], earlier) }

    repairs.push(match keys.get(unicode.name_key(typed.name)) {
      none => typed
      some([key]) => respell(typed, earlier.get(key) else panic("the key is from the records"))
      some(_) => fail AmbiguousName { name: typed.name }
    })
  }

  repairs
}

// A name can have several keys, since earlier versions took some of its spellings for new names.
fn keys_by_name(earlier: Map<Text, Repair>) -> Map<Text, List<Text>> {
  claim every key, past in earlier {
    result.get(unicode.name_key(past.name)) is some(its_keys) and its_keys.has(key)
  }

  var keys = Map<Text, List<Text>>()
  for key, past in earlier {
    keys.get_or_insert(unicode.name_key(past.name), []).push(key)
  }

  keys
}

fn respell(typed: Repair, past: Repair) -> Repair {
  references = Map.of(past.orders, order => (unicode.name_key(order.part), order.reference))
  orders = typed.orders.map(order => Order {
    ..order,
    reference: references.get(unicode.name_key(order.part)) else order.reference,
  })

  Repair { name: past.name, orders }
}
