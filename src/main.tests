// These tests run the real main against fake suppliers, on a simulated network, disk and clock.
import csv
import tasks
import server/scenarios {
  Behavior, Checkpoint, CommandResult, PeerResponse, Peers, checkpoint, peer_address, run_command,
  set_peer, set_peer_behavior, start_command, wait, write_file, read_file, read_file_bytes,
  set_disk_fault, power_loss, remove_file,
}
import ./fake_suppliers { FakeSuppliers }
import ./shop_model { Part, RepairName, Rows, Typing }

with scenarios, Peers = FakeSuppliers {}

const header = "repair,part,quantity,supplier\n"
const command = "repairs.csv records"
const first_run_notice = "journal: orders wasn't in records, so a new empty one was created there\n"
const one_to_follow_up = "Follow up on 1 order, listed in records/follow-up.csv\n"

// Runs a story on a machine whose file of repairs has these rows.
fn with_repairs(rows: [Text], story: fn()) {
  settings: [Str] = [
    "SUPPLIER_A_URL={peer_address("a")}",
    "SUPPLIER_A_TOKEN=token-a",
    "SUPPLIER_B_URL={peer_address("b")}",
    "SUPPLIER_B_TOKEN=token-b",
  ]
  scenarios.run(main, autostart: false, settings: settings, files: [("records/.keep", "")], () => {
    list_repairs(rows)
    story()
  })
}

fn list_repairs(rows: [Text]) { write_file("repairs.csv", header + rows.join("\n")) }

// The suppliers' own view, as "part status" for each order that they have, sorted.
fn at_suppliers() -> List<Text> {
  now = Clock.now()
  Peers.orders.map((_, order) => "{order.part} {order.status(now)}").sorted()
}

fn follow_up_rows() -> List<List<Text>> {
  rows = csv.rows(read_file("records/follow-up.csv") else panic("there's no follow-up list"), ',')
  copy rows[1..]
}

// The follow-up list, as "part state" for each row.
fn follow_ups() -> List<Text> { follow_up_rows().map(row => "{row[1]} {row[5]}") }

// The whole seconds between each of these calls and the next.
fn pauses_between(since: Checkpoint, prefix: Str) -> List<Int> {
  calls = since.outgoing_calls(prefix)
  List.filled_by(calls.size - 1, i => (calls[i + 1].at - calls[i].at) / 1000)
}

// Has a supplier fail every call with this HTTP status and a Retry-After header.
fn ask_to_wait(supplier: Str, status: Int, seconds: Int) {
  behavior = Behavior { response: :status(status), headers: [("retry-after", "{seconds}")] }
  set_peer_behavior(supplier, behavior)
}

// ## Placing orders

test "each part is ordered from its supplier, and each repair is reported" {
  with_repairs(["R1,belt,2,a", "R2,fan,1,a", "R1,pump,1,b"], () => {
    expect run_command(command) == CommandResult {
      stderr: first_run_notice,
      stdout: """
        R1: ready
          2 x belt from a: confirmed
          1 x pump from b: confirmed
        R2: ready
          1 x fan from a: confirmed

        """,
    }

    expect Peers.orders.map((_, order) => "{order.supplier} {order.quantity} {order.part}").sorted()
      == ["a 1 fan", "a 2 belt", "b 1 pump"]
  })
}

test "orders go out together, but only 16 at a time to each supplier" {
  var rows: List<Text> = ["R0,late belt,1,b"]
  for i in 0..20 { rows.push("R{i / 2},late part {i},1,a") }
  with_repairs(rows, () => {
    process = start_command(command)
    wait(5s)
    expect Peers.orders.size == 17 and at_suppliers().has("late belt confirmed")
    expect process.wait_for_exit(15s) == 0 and Peers.orders.size == 21
  })
}

test "an order that's refused isn't tried again, and the repair's other orders are kept" {
  with_repairs(["R1,belt,1,a", "R1,pump,1,b"], () => {
    set_peer("b", :status(401))
    since = checkpoint()
    run = run_command(command)
    expect run.stdout
      == "R1: incomplete\n  1 x belt from a: confirmed\n  1 x pump from b: not ordered (HTTP 401)\n"
        + one_to_follow_up
    expect run.exit_code == 3 and since.outgoing_calls("POST").size == 2
  })
}

test "nothing is ordered from a file that has a mistake, or is missing" {
  with_repairs(["R1,belt,1,a", "R2,pump,1,c"], () => {
    expect run_command(command) == CommandResult {
      exit_code: 2,
      stderr: "order-parts: line 3: the supplier must be a or b\n",
    }

    expect run_command("x records")
      == CommandResult { exit_code: 2, stderr: "order-parts: \"x\": no such file or folder\n" }
    expect Peers.orders.is_empty()
  })
}

test "a setting that's missing is named" {
  scenarios.run(main, autostart: false, () => {
    run = run_command(command)
    expect run.exit_code == 2 and run.stderr.contains("SUPPLIER_A_URL")
  })
}

// ## Waiting and trying again

test "a pending order is asked about until it's confirmed" {
  with_repairs(["R1,slow belt,1,a"], () => {
    expect run_command(command).stdout == "R1: ready\n  1 x slow belt from a: confirmed\n"
  })
}

test "the questions slow down, and end if the supplier never decides" {
  with_repairs(["R1,stuck belt,1,a"], () => {
    since = checkpoint()
    expect run_command(command).stdout
      == "R1: incomplete\n  1 x stuck belt from a: awaiting confirmation\n" + one_to_follow_up
    expect pauses_between(since, "GET") == [2, 4, 8, 16, 30, 30, 30, 30, 30, 30, 30, 30, 30, 30]
  })
}

test "a busy supplier is tried five times, with growing pauses" {
  with_repairs(["R1,belt,1,a"], () => {
    set_peer("a", :status(429))
    since = checkpoint()
    expect run_command(command).stdout
      == "R1: incomplete\n  1 x belt from a: not ordered (HTTP 429)\n"
    expect pauses_between(since, "POST") == [1, 2, 4, 8]
  })
}

test "a supplier's Retry-After is obeyed" {
  with_repairs(["R1,belt,1,a"], () => {
    ask_to_wait("a", 429, seconds: 3)
    since = checkpoint()
    _ = run_command(command)
    expect pauses_between(since, "POST") == [3, 3, 4, 8]
  })
}

test "Retry-After is obeyed between questions about an order" {
  with_repairs(["R1,stuck belt,1,a"], () => {
    process = start_command(command)
    wait(500ms)
    ask_to_wait("a", each(429, 503), seconds: 20)
    since = checkpoint()
    expect process.wait_for_exit(10m) == 3
    expect pauses_between(since, "GET")[..6] == [20, 20, 20, 20, 30, 30]
  })
}

test "Retry-After is obeyed between an order that's in doubt and the first question about it" {
  with_repairs(["R1,belt,1,a"], () => {
    ask_to_wait("a", 503, seconds: 20)
    since = checkpoint()
    expect run_command(command).exit_code == 3
    expect pauses_between(since, "")[0] == 20
  })
}

test "Retry-After is obeyed for five minutes at most" {
  with_repairs(["R1,belt,1,a"], () => {
    ask_to_wait("a", 429, seconds: 3600)
    since = checkpoint()
    expect start_command(command).wait_for_exit(30m) == 1
    expect pauses_between(since, "POST") == [300, 300, 300, 300]
  })
}

test "an order goes through once its supplier is back" {
  with_repairs(["R1,belt,1,a"], () => {
    set_peer("a", each(:down, :status(429), :status(503), :drop, :stall))
    process = start_command(command)
    wait(5s)
    set_peer("a", :ok)
    expect process.wait_for_exit(2m) == 0 and at_suppliers() == ["belt confirmed"]
  })
}

test "an order that timed out is sent again after the supplier says that it has no such order" {
  with_repairs(["R1,belt,1,a"], () => {
    set_peer("a", :stall)
    since = checkpoint()
    process = start_command(command)
    wait(5s)
    set_peer("a", :ok)
    expect process.wait_for_exit(2m) == 0
    [first, second] = since.outgoing_calls("POST") else panic("it's sent twice")
    expect since.outgoing_calls("GET").any(question => first.at + 40_000 < question.at < second.at)
    expect first.body == second.body
  })
}

test "an order that timed out but went through isn't sent again" {
  with_repairs(["R1,mute belt,1,a"], () => {
    since = checkpoint()
    expect run_command(command).stdout == "R1: ready\n  1 x mute belt from a: confirmed\n"
    expect since.outgoing_calls("POST").size == 1 and since.outgoing_calls("GET").size == 1
  })
}

test "an order that's still on its way isn't sent again, though the supplier doesn't have it yet" {
  with_repairs(["R1,belt,1,a"], () => {
    set_peer("a", :late(29s))
    since = checkpoint()
    process = start_command(command)
    wait(500ms)
    set_peer("a", :ok)
    expect process.wait_for_exit(2m) == 0
    expect since.outgoing_calls("POST").size == 1 and since.outgoing_calls("GET").size > 1
  })
}

test "an order stays uncertain, and isn't sent again, while its status can't be had" {
  with_repairs(["R1,belt,1,a"], () => {
    set_peer("a", :stall)
    since = checkpoint()
    process = start_command(command)
    wait(5s)
    set_peer("a", each(:stall, :down, :status(500), :status(404), :status(200)))
    _ = process.wait_for_exit(20m)
    expect process.stdout().starts_with("R1: incomplete\n  1 x belt from a: uncertain (")
    expect since.outgoing_calls("POST").size == 1
  })
}

// ## Canceling

test "an unavailable part cancels the rest of its repair, while other repairs carry on" {
  with_repairs(
    ["R1,belt,1,a", "R1,slow gone pump,1,b", "R1,stuck hose,1,a", "R2,slow fan,1,b"],
    () => {
      expect run_command(command) == CommandResult {
        exit_code: 1,
        stderr: first_run_notice,
        stdout: """
          R1: canceled
            1 x belt from a: canceled
            1 x slow gone pump from b: unavailable
            1 x stuck hose from a: canceled
          R2: ready
            1 x slow fan from b: confirmed

          """,
      }

      expect at_suppliers() == [
        "belt canceled",
        "slow fan confirmed",
        "slow gone pump unavailable",
        "stuck hose canceled",
      ]
    },
  )
}

test "an order is canceled at once, and one whose confirmation comes afterward is canceled then" {
  rows: List<Text> = ["R1,belt,1,a", "R1,late fan,1,a", "R1,mute hose,1,a", "R1,gone pump,1,b"]
  with_repairs(rows, () => {
    process = start_command(command)
    wait(2s)
    expect at_suppliers()
      == ["belt canceled", "gone pump unavailable", "late fan confirmed", "mute hose confirmed"]
    expect process.wait_for_exit(10s) == 1 and process.stdout().starts_with("R1: canceled\n")
    expect at_suppliers()
      == ["belt canceled", "gone pump unavailable", "late fan canceled", "mute hose canceled"]
  })
}

test "an order that arrives after its first cancellation is still canceled" {
  with_repairs(["R1,belt,1,a", "R1,gone pump,1,b"], () => {
    set_peer("a", :late(29s))
    process = start_command(command)
    wait(500ms)
    set_peer("a", :ok)
    expect process.wait_for_exit(2m) == 1
    expect at_suppliers() == ["belt canceled", "gone pump unavailable"]
  })
}

test "an order that's waiting for its turn isn't placed once its repair is called off" {
  var rows: List<Text> = ["R1,gone pump,1,b"]
  for i in 0..20 { rows.push("R1,late part {i},1,a") }
  with_repairs(rows, () => {
    expect run_command(command).stdout.count("not ordered") == 4
    expect Peers.orders.size == 17 and not at_suppliers().any(order => order.ends_with("confirmed"))
  })
}

test "a cancellation that keeps failing is tried 15 times, and reported" {
  with_repairs(["R1,belt,1,a", "R1,late gone pump,1,b"], () => {
    process = start_command(command)
    wait(2s)
    set_peer("a", :status(500))
    since = checkpoint()
    _ = process.wait_for_exit(10m)
    expect process.stdout()
      .starts_with("R1: not fully canceled\n  1 x belt from a: confirmed (HTTP 500)")
    expect pauses_between(since, "POST") == [1, 2, 4, 8, 16, 30, 30, 30, 30, 30, 30, 30, 30, 30]
  })
}

test "Retry-After is obeyed between cancellations" {
  with_repairs(["R1,belt,1,a", "R1,late gone pump,1,b"], () => {
    process = start_command(command)
    wait(2s)
    ask_to_wait("a", each(429, 503), seconds: 20)
    since = checkpoint()
    expect process.wait_for_exit(10m) == 3
    expect pauses_between(since, "POST")[..6] == [20, 20, 20, 20, 20, 30]
  })
}

// ## Running again

test "a second run reports the same, and calls nobody" {
  with_repairs(["R1,belt,1,a", "R2,fan,1,a", "R2,gone pump,1,b"], () => {
    first = run_command(command)
    since = checkpoint()
    expect run_command(command) == CommandResult { ..first, stderr: "" }
    expect since.outgoing_calls("POST").is_empty() and since.outgoing_calls("GET").is_empty()
  })
}

test "after a power cut, an order that's still on its way isn't sent again" {
  with_repairs(["R1,belt,1,a"], () => {
    set_peer("a", :late(29s))
    _ = start_command(command)
    wait(500ms)
    power_loss()
    set_peer("a", :ok)
    expect run_command(command).exit_code == 0
    wait(1m)
    expect at_suppliers() == ["belt confirmed"]
  })
}

test "a part that was never ordered can be changed, and a part can be added" {
  with_repairs(["R1,belt,1,a", "R1,pump,1,b"], () => {
    set_peer("b", :down)
    expect run_command(command).exit_code == 3
    list_repairs(["r1,hose,1,a", "r1,pump,2,a", "r1,belt,1,a"])
    expect run_command(command).exit_code == 0 and run_command(command).exit_code == 0
    expect at_suppliers() == ["belt confirmed", "hose confirmed", "pump confirmed"]
  })
}

test "a part that was ordered can't be changed or removed" {
  with_repairs(["R1,belt,1,a"], () => {
    _ = run_command(command)
    list_repairs(["R2,fan,1,a", each("R1,belt,2,a", "R1,belt,1,b", "R1,pump,1,a")])
    run = run_command(command)
    expect run.exit_code == 2 and Peers.orders.size == 1
    expect run.stderr.contains("R1 already has an order for 1 x belt from a")
  })
}

test "a repair isn't bought again because its name was retyped in capitals" {
  with_repairs(["Müller-7,belt,1,a"], () => {
    first = run_command(command)
    list_repairs(["MÜLLER-7,belt,1,a"])
    expect run_command(command) == CommandResult { ..first, stderr: "" }
  })
}

test "a no-break space after a name doesn't split the repair in two" {
  with_repairs(["R1,belt,1,a", "R1\u{a0},late gone pump,1,b"], () => {
    expect run_command(command).stdout.starts_with("R1: canceled\n")
    expect at_suppliers() == ["belt canceled", "late gone pump unavailable"]
  })
}

test "a repair isn't ready if the clerk canceled one of its orders between runs" {
  with_repairs(["R1,belt,1,a", "R1,pump,1,b"], () => {
    set_peer("b", :down)
    _ = run_command(command)
    set_peer("b", :ok)
    Peers.decide("belt", "canceled")
    expect run_command(command).stdout.starts_with("R1: canceled\n")
    expect at_suppliers() == ["belt canceled", "pump canceled"]
  })
}

test "nor is it ready if the clerk then removed the part that it lacked" {
  with_repairs(["R1,belt,1,a", "R1,pump,1,b"], () => {
    set_peer("b", :down)
    _ = run_command(command)
    Peers.decide("belt", "canceled")
    list_repairs(["R1,belt,1,a"])
    expect run_command(command).stdout == "R1: canceled\n  1 x belt from a: canceled\n"
  })
}

test "nothing is ordered without the records, or while another run has them" {
  with_repairs(["R1,slow belt,1,a"], () => {
    expect run_command("repairs.csv recrods").exit_code == 2 and Peers.orders.is_empty()

    first = start_command(command)
    wait(1s)
    second = run_command(command)
    expect second.exit_code == 2 and second.stderr.contains("another process is using")
    expect first.wait_for_exit(1m) == 0
  })
}

test "an order that can't be recorded isn't sent" {
  with_repairs(["R1,belt,1,a"], () => {
    set_peer("a", :down)
    process = start_command(command)
    wait(500ms)
    set_peer("a", :ok)
    set_disk_fault(:error)
    expect process.wait_for_exit(1m) == 4 and Peers.orders.is_empty()
    expect process.stderr().contains("the records can't be written")
  })
}

// ## Damaged records

const log_file = "records/orders.0"
const tally_file = "records/orders.tally"

// Leaves out the zeros that keep room for later records.
fn read_log() -> List<u8> {
  var log = read_file_bytes(log_file) else panic("the first run makes the log")
  log.truncate(1 + (log.find_last('\n') else panic("each record ends a line")))
  log
}

fn run_until_killed(time: Duration) {
  process = start_command(command)
  wait(time)
  process.signal(:kill)
}

test "damaged records are refused, and not taken for empty ones" {
  with_repairs(["R1,belt,1,a"], () => {
    _ = run_command(command)
    var log = read_log()
    at = log.find_bytes("belt") else panic("the log names the part")
    log[at] = 'm'
    write_file(log_file, log)
    run = run_command(command)
    expect run.exit_code == 2 and run.stderr.contains("damaged")
  })
}

test "a log that has been emptied is refused" {
  with_repairs(["R1,belt,1,a"], () => {
    _ = run_command(command)
    write_file(log_file, "")
    run = run_command(command)
    expect run.exit_code == 2 and run.stderr.contains("damaged")
  })
}

test "an order whose record was cut off the log is asked about, and isn't sent again" {
  with_repairs(["R1,mute belt,1,a"], () => {
    run_until_killed(5s)
    log = read_log()
    write_file(log_file, log[..log.size - 25])
    since = checkpoint()
    run = run_command(command)
    expect run.exit_code == 0 and run.stderr.contains("asked about before it's sent")
    expect since.outgoing_calls("POST").is_empty() and since.outgoing_calls("GET").size == 1
    expect run_command(command) == CommandResult { stdout: run.stdout }
  })
}

test "an order whose record was cut off is listed, though its repair has left the file" {
  with_repairs(["R1,mute belt,1,a", "R1,stuck pump,1,b"], () => {
    set_peer("b", :down)
    run_until_killed(500ms)
    log = read_log()
    part_at = log.find_bytes("stuck pump") else panic("the log names the part")
    rest_of_listing = log[part_at..].find_bytes("\n\n") else panic("other records follow")
    write_file(log_file, log[..=part_at + rest_of_listing])
    list_repairs([])
    expect run_command(command).exit_code == 3
    expect follow_ups() == ["mute belt confirmed", "stuck pump uncertain"]
  })
}

test "a log that has lost a whole repair is refused, until the clerk empties the tally" {
  with_repairs(["R1,belt,1,a"], () => {
    _ = run_command(command)
    earlier_log = read_log()
    list_repairs(["R2,fan,1,a"])
    _ = run_command(command)
    if each(true, false) {
      write_file(log_file, earlier_log)
    } else {
      for name in [log_file, "records/orders.1"] { remove_file(name) }
    }

    since = checkpoint()
    for _ in 0..2 {
      run = run_command(command)
      expect run.exit_code == 2 and run.stderr.contains("have lost some repairs")
    }

    expect since.outgoing_calls("").is_empty()
    list_repairs(["R1,belt,1,a", "R2,fan,1,a", "R3,hose,1,b"])
    write_file(tally_file, "")
    expect run_command(command).exit_code == 0 and since.outgoing_calls("POST").size == 1
  })
}

test "a clerk who deletes the tally, in place of emptying it, buys nothing twice" {
  with_repairs(["R1,belt,1,a"], () => {
    _ = run_command(command)
    earlier_log = read_log()
    list_repairs(["R2,fan,1,a"])
    _ = run_command(command)
    write_file(log_file, earlier_log)
    expect run_command(command).stderr.contains("empty orders.tally")

    remove_file(tally_file)
    since = checkpoint()
    expect run_command(command).exit_code == 0 and since.outgoing_calls("POST").is_empty()
  })
}

test "wherever the log is cut or a byte of it is changed, nothing is bought twice" {
  set_time_limit(120s)
  run_as_written()  // It does its own damage.
  with_repairs(["R1,belt,1,a", "R2,mute fan,1,b"], () => {
    run_until_killed(5s)
    var log = read_log()
    at = each(0..log.size)
    if each(true, false) { log.truncate(at) } else { log[at] ^= 1 }
    write_file(log_file, log)

    since = checkpoint()
    expect run_command(command).exit_code is 0 | 2
    expect since.outgoing_calls("POST").is_empty()
  })
}

type Harm = whole | halved | garbled | emptied | removed

fn do_harm(harm: Harm, file: Str, contents: [u8]) {
  match harm {
    :whole => {}
    :halved => write_file(file, contents[..contents.size / 2])
    :garbled => write_file(file, concat([contents[..contents.size - 8], "????????"]))
    :emptied => write_file(file, "")
    :removed => remove_file(file)
  }
}

test "whatever befalls the log and the tally, nothing is bought twice while either is left" {
  set_time_limit(120s)
  run_as_written()  // It does its own damage.
  with_repairs(["R1,belt,1,a", "R2,mute fan,1,b"], () => {
    run_until_killed(5s)
    (to_log, to_tally) = (each(Harm.all), each(Harm.all))
    since = checkpoint()
    do_harm(to_log, log_file, read_log())
    if to_log is :removed { remove_file("records/orders.1") }

    // A run that's refused leaves a log, even if there was none.
    if each(true, false) or (to_log is :removed and to_tally is :removed) {
      expect run_command(command).exit_code is 0 | 2
    }

    do_harm(to_tally, tally_file, read_file_bytes(tally_file) else panic("a run makes the tally"))
    expect run_command(command).exit_code is 0 | 2
    expect since.outgoing_calls("POST").is_empty()
  })
}

test "a kill or a power cut isn't taken for damage" {
  with_repairs(["R1,mute belt,1,a", "R1,pump,1,b"], () => {
    set_peer("b", :down)
    run_until_killed(500ms)
    if each(true, false) { power_loss() }
    set_peer("b", :ok)
    run = run_command(command)
    expect run.exit_code == 0 and not run.stderr.contains("order-parts:")
  })
}

test "records from a version that kept no tally still load, and are doubted once" {
  with_repairs(["R1,belt,1,a"], () => {
    _ = run_command(command)
    remove_file(tally_file)
    list_repairs(["R1,belt,1,a", "R2,fan,1,a"])
    since = checkpoint()
    run = run_command(command)
    expect run.exit_code == 0 and run.stderr.contains("asked about before it's sent")
    expect since.outgoing_calls("POST").size == 1 and since.outgoing_calls("GET").size == 5
    expect run_command(command) == CommandResult { stdout: run.stdout }
  })
}

// ## Following up

test "an order that can't be canceled is listed, whatever the file, until the supplier cancels it" {
  with_repairs(["R1,shipped belt,2,a", "R1,gone pump,1,b", "R2,fan,1,b"], () => {
    expect run_command(command).exit_code == 3
    reference = Peers.orders.keys()
        .first_where(key => Peers.orders.get(key)?.part == "shipped belt")
      else panic("the belt was ordered")
    expect read_file("records/follow-up.csv")
      == "repair,part,quantity,supplier,reference,state,to do,last problem\r\n"
        + "R1,shipped belt,2,a,{reference},confirmed,cancel it or return the part,HTTP 422\r\n"

    list_repairs(["R3,hose,1,a"])
    expect run_command(command).exit_code == 3 and follow_ups() == ["shipped belt confirmed"]

    Peers.decide("shipped belt", "canceled")
    expect run_command(command).exit_code == 0 and follow_ups().is_empty()
  })
}

test "a repair that's no longer in the file is checked, but gets no new orders" {
  with_repairs(["R1,stuck belt,1,a", "R1,pump,1,b"], () => {
    set_peer("b", :down)
    _ = run_command(command)
    expect follow_ups() == ["stuck belt awaiting confirmation"]

    set_peer("b", :ok)
    Peers.decide("stuck belt", "confirmed")
    list_repairs([])
    expect run_command(command).exit_code == 3 and follow_ups() == ["stuck belt confirmed"]
    expect at_suppliers() == ["stuck belt confirmed"]
  })
}

test "an uncertain order stays listed after its repair has left the file, until it's settled" {
  with_repairs(["R1,belt,1,a"], () => {
    set_peer("a", :status(500))
    expect run_command(command).exit_code == 3 and follow_ups() == ["belt uncertain"]

    list_repairs(["R2,fan,1,b"])
    expect run_command(command).exit_code == 3 and follow_ups() == ["belt uncertain"]

    set_peer("a", :ok)
    expect run_command(command).exit_code == 0 and follow_ups().is_empty()
    expect at_suppliers() == ["fan confirmed"]
  })
}

test "the list isn't taken for a file of repairs, though it has the same four columns" {
  with_repairs(["007,belt,1,a", "007,pump,1,b"], () => {
    set_peer("b", :down)
    _ = run_command(command)
    run = run_command("records/follow-up.csv records")
    expect run.exit_code == 2 and run.stderr.contains("this is a follow-up list")
    expect follow_ups() == ["belt confirmed"]
  })
}

test "a run that's killed leaves no list that's out of date" {
  with_repairs([], () => {
    expect run_command(command).exit_code == 0 and follow_ups().is_empty()
    list_repairs(["R1,stuck belt,1,a"])
    process = start_command(command)
    wait(5s)
    process.signal(:kill)
    expect read_file("records/follow-up.csv") is none
  })
}

test "if the list can't be saved, the report is still printed" {
  with_repairs(["R1,stuck belt,1,a"], () => {
    process = start_command(command)
    wait(5s)
    set_disk_fault(:full)
    expect process.wait_for_exit(10m) == 4
    expect process.stdout() == "R1: incomplete\n  1 x stuck belt from a: awaiting confirmation\n"
  })
}

test "so it is at a stop, which says that the list wasn't saved" {
  with_repairs(["R1,stuck belt,1,a"], () => {
    process = start_command(command)
    wait(5s)
    set_disk_fault(:full)
    process.signal(:term)
    expect process.wait_for_exit(1s) == 143 and process.stderr().contains("list wasn't saved")
    expect process.stdout() == "R1: incomplete\n  1 x stuck belt from a: awaiting confirmation\n"
  })
}

// ## Stopping

test "a stop places nothing new and lists what's open, and the next run finishes the work" {
  rows: List<Text> = [
    "R1,mute belt,1,a", "R1,hose,1,a", "R1,pump,1,b", "R2,slow fan,1,a", "R3,shipped cog,1,a",
    "R3,gone rod,1,a", "R4,nut,1,a",
  ]
  with_repairs(rows, () => {
    set_peer("b", :status(429))
    process = start_command(command)
    wait(2s)
    set_peer("b", :ok)
    since = checkpoint()
    process.signal(each(:int, :term, :hup))
    expect process.wait_for_exit(1s) is some(code) and code > 128
    expect follow_ups() == [
      "mute belt uncertain",
      "hose confirmed",
      "slow fan awaiting confirmation",
      "shipped cog confirmed",
    ]
    expect process.stdout().contains("1 x pump from b: not ordered")
    wait(1m)
    expect since.outgoing_calls("POST").is_empty()

    expect run_command(command).stdout.count(": ready") == 3
    expect follow_ups() == ["shipped cog confirmed"]
  })
}

test "an order that a stop cut short isn't said to be canceled" {
  with_repairs(["R1,mute belt,1,a"], () => {
    process = start_command(command)
    wait(2s)
    process.signal(:term)
    expect process.wait_for_exit(1s) == 143
    expect follow_up_rows()[0][7] == "no answer before the worker stopped"
  })
}

test "orders that are waiting for their turn aren't placed after a stop" {
  with_repairs(List.filled_by(300, i => "R{i},late part {i},1,a"), () => {
    process = start_command(command)
    wait(5s)
    process.signal(:term)
    expect process.wait_for_exit(1s) == 143
    wait(1m)
    expect Peers.orders.size == 16 and follow_ups().size == 16
    expect process.stdout().count("not ordered") == 284
  })
}

test "a stop that comes while an order is being recorded keeps it from being sent" {
  with_repairs(["R1,belt,1,a"], () => {
    set_peer("a", :status(429))
    process = start_command(command)
    wait(500ms)
    set_peer("a", :ok)
    set_disk_fault(:slow(2s))
    wait(1s)
    process.signal(:term)
    expect process.wait_for_exit(1m) == 143
    expect Peers.orders.is_empty() and follow_ups().is_empty()
  })
}

test "so does one that comes while many orders are being recorded" {
  with_repairs(List.filled_by(12, i => "R{i},part {i},1,a"), () => {
    set_peer("a", :status(429))
    process = start_command(command)
    wait(500ms)
    set_peer("a", :ok)
    set_disk_fault(:slow(2s))
    wait(1s)
    process.signal(:term)
    expect process.wait_for_exit(2m) == 143
    expect Peers.orders.is_empty() and follow_ups().is_empty()
  })
}

test "a stop that comes while it's starting still lists what a killed run left open" {
  with_repairs(["R1,mute belt,1,a"], () => {
    run_until_killed(5s)
    list_repairs(["R2,fan,1,a"])
    set_disk_fault(each(:slow(2s), :stalled("repairs.csv"), :stalled("records")))
    since = checkpoint()
    process = start_command(command)
    wait(1s)
    process.signal(:term)
    set_disk_fault(:ok)
    expect process.wait_for_exit(1m) == 143 and follow_ups() == ["mute belt uncertain"]
    expect since.outgoing_calls("").is_empty()
  })
}

test "so it does if the disk is so slow that starting takes a long time" {
  with_repairs(["R1,mute belt,1,a"], () => {
    run_until_killed(5s)
    list_repairs(["R2,fan,1,a"])
    set_disk_fault(:slow(2s))
    process = start_command(command)
    wait(100ms)
    process.signal(:term)
    expect process.wait_for_exit(1m) == 143 and follow_ups() == ["mute belt uncertain"]
  })
}

// ## Whatever fails
// The fake itself fails a test if a part is bought twice.

const mixed_rows: List<Text> = ["R1,belt,1,a", "R1,gone pump,1,b", "R2,fan,1,a", "R2,slow hose,1,b"]

// Compares what a run told the clerk with what the suppliers hold once every call has arrived.
fn expect_true_report(stdout: Str) {
  wait(1m)
  held = at_suppliers()
  expect not stdout.contains("R1: ready") and not stdout.contains("R2: canceled")
  if stdout.contains("R2: ready") {
    expect held.has("fan confirmed") and held.has("slow hose confirmed")
  }

  for part in ["belt", "fan", "slow hose"] {
    if held.has("{part} confirmed") and (part == "belt" or not stdout.contains("R2: ready")) {
      expect follow_ups().any(row => row.starts_with(part))
    }
  }
}

fn expect_next_run_to_finish() {
  run = run_command(command)
  expect run.exit_code == 1 and follow_ups().is_empty()
  expect run.stdout.contains("R1: canceled") and run.stdout.contains("R2: ready")
  wait(1m)
  expect at_suppliers().filter(order => order != "belt canceled")
    == ["fan confirmed", "gone pump unavailable", "slow hose confirmed"]
}

test "whatever fails, the report is true and the next run finishes the work" {
  set_time_limit(120s)
  with_repairs(mixed_rows, () => {
    run = simulate(() => run_command(command))
    if run.exit_code is 0 | 1 | 3 { expect_true_report(run.stdout) }
    expect_next_run_to_finish()
  })
}

test "whenever it's stopped, with unreliable suppliers, no order is forgotten" (stop_ms: u16) {
  set_time_limit(120s)
  with_repairs(mixed_rows, () => {
    set_peer("a", :flaky(50), optional: true)
    set_peer("b", :flaky(50), optional: true)
    process = start_command(command)
    wait(100ms + 1ms * stop_ms)
    process.signal(:term)
    expect process.wait_for_exit(1s) is not none
    expect_true_report(process.stdout())

    set_peer("a", :ok)
    set_peer("b", :ok)
    expect_next_run_to_finish()
  })
}

test "whenever it's stopped, on a disk of any speed, it writes the list" {
  set_time_limit(120s)
  with_repairs(["R1,stuck belt,1,a"], () => {
    run_until_killed(5s)
    list_repairs(["R2,fan,1,a"])
    set_disk_fault(:slow(each(10ms, 500ms, 2s)))
    process = start_command(command)
    wait(100ms + 500ms * each(0..30))
    process.signal(:term)
    expect process.wait_for_exit(1m) == 143
    expect follow_ups().has("stuck belt awaiting confirmation")
  })
}

test "whenever it's stopped, on a disk of any speed, it places nothing new" {
  set_time_limit(120s)
  with_repairs(List.filled_by(40, i => "R{i},part {i},1,{if i < 20 { "a" } else { "b" }}"), () => {
    sync_time = each(20ms, 1s)
    set_disk_fault(:slow(sync_time))
    process = start_command(command)
    wait(sync_time / 2 + sync_time * each(1..24))
    process.signal(:term)
    held = Peers.orders.size
    expect process.wait_for_exit(1m) is 0 | 143
    wait(1m)
    expect Peers.orders.size == held
    expect follow_ups().size + process.stdout().count(": ready") == held
  })
}

test "two clerks can run it at once" {
  set_time_limit(120s)
  with_repairs(mixed_rows, () => {
    runs = simulate(only: [], () => tasks.map_index(2, _ => run_command(command)))
    expect runs.map(run => run.exit_code).sorted() == [1, 2]
    expect_next_run_to_finish()
  })
}

// ## Whatever the file
// These run generated files, and judge the outcome by shop_model.

fn with_parts(rows: Rows, story: fn([Part])) {
  parts = shop_model.parts_of(rows)
  with_repairs(parts.map(part => part.line()), () => story(parts))
}

// Each repair's parts as the suppliers hold them, once every call has arrived.
fn held_repairs(parts: [Part]) -> List<List<Part>> {
  wait(1m)
  now = Clock.now()
  held = Map.of(Peers.orders.values(), order => (order.part, order.status(now)))
  shop_model.by_repair(parts.map(part => Part { ..part, status: held.get(part.name) }))
}

fn listed_parts() -> List<Text> { follow_up_rows().map(row => row[1]) }

fn expect_true_outcome(parts: [Part], report: Str) {
  for repair in held_repairs(parts) { shop_model.expect_true(repair, report, listed_parts()) }
}

// If the disk has no room for the list, the report is all that shows which orders are open.
fn expect_report_to_stand_in(parts: [Part], report: Str) {
  open_states: [Str] = ["uncertain", "awaiting confirmation", "confirmed"]
  shown_open = parts
    .filter(part => open_states.any(state => {
      report.contains("{part.name} from {part.row.supplier.name}: {state}")
    }))
    .map(part => part.name)
  for repair in held_repairs(parts) { shop_model.expect_true(repair, report, shown_open) }
}

fn expect_run_to_finish(parts: [Part]) {
  list_repairs(parts.map(part => part.line()))
  for supplier in ["a", "b"] { set_peer(supplier, :ok, optional: true) }
  run = run_command(command)
  listed = listed_parts()
  for repair in held_repairs(parts) {
    shop_model.expect_true(repair, run.stdout, listed)
    shop_model.expect_finished(repair, run.stdout, listed)
  }

  any_gone = parts.any(part => part.row.kind.is_gone)
  expect run.exit_code == if not listed.is_empty() { 3 } else if any_gone { 1 } else { 0 }
}

table Service | response: PeerResponse {
  working     | :ok
  flaky       | :flaky(50)
  delayed     | :late(29s)
  failing     | :status(500)
  down        | :down
  refusing    | :status(401)
}

type Interruption = stop | kill | power_cut

data Run {
  at_a: Service,
  at_b: Service,
  left_out: RepairName?,
  interruption: Interruption?,
  after_ms: u16,
}

type Runs = List<Run> where it.size <= 3

fn play(run: Run, parts: [Part]) {
  list_repairs(parts.filter(part => part.row.repair != run.left_out).map(part => part.line()))
  set_peer("a", run.at_a.response, optional: true)
  set_peer("b", run.at_b.response, optional: true)
  process = start_command(command)
  wait(100ms + 1ms * run.after_ms)
  match run.interruption {
    none => expect process.wait_for_exit(1h) is 0 | 1 | 3
    some(:stop) => {
      process.signal(:term)
      expect process.wait_for_exit(1s) is 0 | 1 | 3 | 143
    }
    some(:kill) => return process.signal(:kill)
    some(:power_cut) => return power_loss()
  }

  expect_true_outcome(parts, process.stdout())
}

test "through any runs, each report is true and the last finishes" (rows: Rows, runs: Runs) {
  set_time_limit(120s)
  with_parts(rows, parts => {
    since = checkpoint()
    for run in runs { play(run, parts) }
    expect_run_to_finish(parts)
    expect not since.was_logged("damaged")
  })
}

test "whatever fails, for any file, the report is true and the next run finishes" (rows: Rows) {
  set_time_limit(120s)
  with_parts(rows, parts => {
    since = checkpoint()
    run = simulate(() => run_command(command))

    // A signal can end it before main has begun, and then it does nothing at all.
    was_stopped_at_work = run.exit_code == 143 and not since.outgoing_calls("").is_empty()
    if run.stderr.contains("the follow-up list wasn't saved") and run.exit_code is 4 | 143 {
      if not run.stderr.contains("the report was lost") {
        expect_report_to_stand_in(parts, run.stdout)
      }
    } else if run.exit_code is 0 | 1 | 3 or was_stopped_at_work {
      expect_true_outcome(parts, run.stdout)
    }

    expect_run_to_finish(parts)

    // Only a write that fails halfway garbles the tally.
    expect not since.was_logged("damaged") or since.was_logged("the records can't be written")
  })
}

test "however much is cut off the log, the work is finished" (rows: Rows, kill_ms: u16, cut: u8) {
  set_time_limit(120s)
  with_parts(rows, parts => {
    run_until_killed(100ms + 1ms * kill_ms)
    log = read_log()
    header_size = 15
    write_file(log_file, log[..max(log.size - cut, header_size)])
    run = run_command(command)
    if run.stderr.contains("have lost some repairs") {
      write_file(tally_file, "")
    } else {
      expect_true_outcome(parts, run.stdout)
    }

    expect_run_to_finish(parts)
  })
}

// How a file types the repair's name and the part's name in each of its three rows.
type Typings = [(Typing, Typing); 3]

test "however its names are typed from run to run, each part is bought once" (files: [Typings; 3]) {
  set_time_limit(120s)
  with_repairs([], () => {
    for run_count, typings in files {
      // Each run adds a row. The last one is another repair's.
      list_repairs(List.filled_by(run_count + 1, i => {
        repair = typings[i].0.of_name(if i < 2 { "R1" } else { "R2" })
        "{repair},{typings[i].1.of_name("part {i}")},1,a"
      }))

      run = run_command(command)
      expect run.exit_code == 0 and Peers.orders.size == run_count + 1
      expect run.stdout.count(": ready") == if run_count < 2 { 1 } else { 2 }
    }
  })
}
