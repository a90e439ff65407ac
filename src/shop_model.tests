// Files of repairs for generated tests, and how SPEC.md says that each has to end. It shares no
// code with the program.

// Each label has the words that tell fake_suppliers how to treat the part.
pub table Kind | label: Str  | is_gone: Bool {
  plain        | "plain"     | false
  gone         | "gone"      | true
  slow         | "slow"      | false
  slow_gone    | "slow gone" | true
  late         | "late"      | false
  mute         | "mute"      | false
  mute_gone    | "mute gone" | true
  shipped      | "shipped"   | false
  stuck        | "stuck"     | false
}

pub type RepairName = r1 | r2 | r3
pub type SupplierName = a | b
pub data Row { repair: RepairName, kind: Kind, supplier: SupplierName }
pub type Rows = List<Row> where it.size <= 6

// A row, with its part's name and what its supplier holds for it, if anything.
pub data Part { row: Row, name: Text, status: Text? = none }

pub fn parts_of(rows: [Row]) -> List<Part> {
  List.filled_by(rows.size, i => Part { row: rows[i], name: "{rows[i].kind.label} {i}" })
}

pub fn Part.line(self) -> Text { "{@row.repair.name},{@name},1,{@row.supplier.name}" }
pub fn Part.is_owed(self) -> Bool { @status == "pending" or @status == "confirmed" }

// Ways to type a name that a clerk would read as the same.
pub table Typing | letters: Str         | padding: Str {
  lower          | "öl é"               | ""
  capitalized    | "Öl É"               | " "
  upper          | "ÖL É"               | "\u{a0}"
  accents_apart  | "o\u{308}l e\u{301}" | ""
  wide_spaces    | "öl é"               | "\u{3000}"
}

pub fn Typing.of_name(self, stem: Str) -> Text { "{@padding}{stem} {@letters}{@padding}" }

// The parts of each repair that has any.
pub fn by_repair(parts: [Part]) -> List<List<Part>> {
  RepairName.all
    .map(name => parts.filter(part => part.row.repair == name))
    .filter(repair => not repair.is_empty())
}

pub fn is_reported(repair: [Part], outcome: Str, report: Str) -> Bool {
  report.lines().has("{repair[0].row.repair.name}: {outcome}")
}

// What has to hold after any run that wrote its list, whatever failed. `listed` has that list's
// parts.
pub fn expect_true(repair: [Part], report: Str, listed: [Text]) {
  has_every_part = repair.all(part => part.status == "confirmed")
  if is_reported(repair, "ready", report) { expect has_every_part }
  if is_reported(repair, "canceled", report) { expect not repair.any(part => part.is_owed()) }

  // Nothing that's said of a part suggests that it was canceled, if the shop may have to pay.
  for part in repair.filter(part => part.is_owed()) {
    expect not report.lines()
      .any(line => line.contains(" {part.name} from ") and line.contains("cancel"))
  }

  // Only a part of its own calls a repair off.
  if not repair.any(part => part.status == "unavailable") {
    expect not repair.any(part => part.status == "canceled")
    expect not is_reported(repair, "canceled", report)
    expect not is_reported(repair, "not fully canceled", report)
  }

  // No order is forgotten. A repair that has left the file isn't reported once it's ready.
  is_ready = has_every_part and not is_reported(repair, "incomplete", report)
  for part in repair {
    if part.is_owed() and not is_ready { expect listed.has(part.name) }
  }
}

// How a repair has to end once it's been run with nothing failing.
pub fn expect_finished(repair: [Part], report: Str, listed: [Text]) {
  owed = repair.filter(part => part.is_owed())
  outcome = if repair.any(part => part.row.kind.is_gone) {
    expect owed.all(part => part.row.kind is :shipped)
    if owed.is_empty() { "canceled" } else { "not fully canceled" }
  } else {
    expect owed.size == repair.size
    if repair.any(part => part.row.kind is :stuck) { "incomplete" } else { "ready" }
  }

  expect is_reported(repair, outcome, report)
  for part in repair {
    expect listed.has(part.name) == (part.is_owed() and outcome != "ready")
  }
}
