// Reads the clerk's file: a CSV with a row for each part of each repair.
import codec
import csv
import json
import sha256
import system
import unicode
import ./orders { Order, Quantity, Supplier }
import ./repairs { Repair, name_key }
import ./report

type Name = Text
  where not unicode.trim(it).is_empty(), "can't be blank",
    not it.char_list().any(c => c.is_unsafe_to_print()), "can't have control characters"

data Row { repair: Name, part: Name, quantity: Quantity, supplier: Text }
Row is csv.Csv

pub data BadRow { line: Int, problem: Text }

pub BadRow is Shown {
  fn text(self) -> LogLine { "line {@line}: {system.unquoted_line(@problem)}" }
}

// Returns the repairs in the order of their first rows.
pub fn parse(text: Str) -> List<Repair> {
  var reader = csv.named_reader(text, ',')
  reader.rename_columns(name => name.trim().lower_ascii())
  for column in ["repair", "part", "quantity", "supplier"] {
    if not reader.names.has(column) {
      fail BadRow { line: 1, problem: "no column is named {column}" }
    }
  }

  // That list lacks the parts that weren't ordered, and marks some names for spreadsheets.
  if report.follow_up_columns.all(column => reader.names.has(column)) {
    fail BadRow { line: 1, problem: "this is a follow-up list, and not a file of repairs" }
  }

  var found = Map<Text, Repair>(), seen = Set<(Text, Text)>()
  while reader.next() {
    // Spreadsheets save an empty row as a line of commas.
    if reader.row.all(cell => cell.is_blank()) { continue }

    row = reader.decode<Row>(csv.RecordOptions { trim_cells: true }) catch e {
      fail BadRow { line: e.line, problem: "{e.column}: {e.message}" }
    }

    supplier = Supplier.from_name(row.supplier.lower_ascii())
      else fail BadRow { line: reader.line, problem: "the supplier must be a or b" }

    repair_key = unicode.name_key(row.repair)
    if not seen.add((repair_key, unicode.name_key(row.part))) {
      fail BadRow { line: reader.line, problem: "{row.repair} already lists {row.part}" }
    }

    reference = reference_for(row.repair, row.part)
    edit repair = found.get_or_insert(repair_key, Repair { name: row.repair, orders: [] })
    repair.orders.push(Order { reference, part: row.part, quantity: row.quantity, supplier })
  }

  found.values()
}

// A part of a repair always gets the same reference, so its supplier can recognize a repeat.
fn reference_for(repair: Str, part: Str) -> Text {
  names: List<Text> = [name_key(repair), name_key(part)]
  codec.hex(sha256.sha256(json.encode(names))[..10])
}
