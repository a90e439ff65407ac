// order-parts REPAIRS RECORDS
//
// SUPPLIER_A_URL and SUPPLIER_B_URL say where the suppliers are, and SUPPLIER_A_TOKEN and
// SUPPLIER_B_TOKEN are the shop's tokens there.
import cli
import client
import io
import sockets
import tasks
import server/wal
import ./progress { Progress }
import ./records { Records }
import ./repairs { Repair }
import ./repairs_file
import ./report
import ./resuming
import ./spelling
import ./suppliers { Suppliers }
import ./worker

// The rules about sending and canceling are claims of see_through, so there's no other way to do
// so.
claim never uses Suppliers.place except [worker.see_through]
claim never uses Suppliers.cancel except [worker.see_through]
claim never uses network except [Suppliers.place, Suppliers.status, Suppliers.cancel]
claim never uses records.save_state except [worker.see_through]
claim never uses Records.add_state except [records.save_state]
claim never uses Progress.call_off except [worker.see_through]

// Orders the parts for a file of repairs.
data Options {
  repairs: cli.File,  // a CSV file with the columns repair, part, quantity and supplier
  records: cli.File,  // the folder for the shop's records, which is the same for every run
}

Options is cli.Cli { repairs as "REPAIRS", records as "RECORDS" }

// How long the worker has to write its list and its report, once it's told to stop.
const time_to_stop = 30s

table Exit        | code: u8 {
  all_ready       | 0
  some_not_ready  | 1
  cannot_start    | 2
  needs_follow_up | 3
  cannot_write    | 4
}

fn complain(exit: Exit, message: LogLine) -> Exit {
  _ = io.report(exit.code, "order-parts: {message}")
  exit
}

// Fails only if it can't start, and then nothing has been ordered.
fn run(options: Options) -> Exit {
  // The worker gets the file's repairs only once they've been joined with the records, and saved.
  claim before worker.work(_, jobs, _) {
    any records.open(_) returned opened {
      any spelling.as_recorded(_, recorded) returned listed {
        identical(recorded, opened.0.earlier)
          and if opened.0.may_lack_sends {
            any resuming.resume_after_loss(given, earlier) returned resumed {
              given == listed and identical(earlier, opened.0.earlier) and resumed == jobs
            }
          } else {
            any resuming.resume(given, earlier) returned resumed {
              given == listed and identical(earlier, opened.0.earlier) and resumed == jobs
            }
          }
      }
    }
  }

  claim before worker.work(_, jobs, _) {
    any records.Journal.save_repairs(_, saved) returned _ { saved == jobs }
  }

  services = Suppliers.from_env()
  typed = read_repairs(options.repairs.path())
  folder = options.records.path()
  var (journal, log) = despite_stop(() => records.open(folder))
  listed = spelling.as_recorded(typed, journal.earlier)
  var jobs = if journal.may_lack_sends {
    Log.line("order-parts: the records are damaged, so each order is asked about before it's sent")
    resuming.resume_after_loss(listed, journal.earlier)
  } else {
    resuming.resume(listed, journal.earlier)
  }

  with wal.Wal = edit log { journal.save_repairs(jobs) }

  // If this run is killed, an old list mustn't pass for its own.
  follow_up_file: Path = "{folder}/follow-up.csv"
  despite_stop(() => io.remove(follow_up_file))

  // The report says what went wrong with each order, so the client needn't log every call.
  with Http = client.new_pool(quiet: true), wal.Wal = edit log, Records = take journal {
    records.while_syncing(() => {
      var failure: Exit? = none
      worker.work(services, edit jobs, listed.size) catch e {
        failure = complain(:cannot_write, "stopped, since the records can't be written: {e}")
      }

      exit = despite_stop(() => tell_clerk(jobs, listed.size, follow_up_file))
      failure else exit
    })
  }
}

// A stop leaves no repairs to order, but the records may still have some to list.
fn read_repairs(path: Path) -> List<Repair> {
  text = io.read_text(path) catch io.Error { reason: :canceled, .. } { return [] }
  repairs_file.parse(text)
}

// Every step on the way to the list has to finish after a stop. time_to_stop limits them all.
fn despite_stop<R, E>(step: fn() -> R fails E) -> R { tasks.uncanceled(forever, step) }

// Writes both the list and the report, even if one of them fails.
fn tell_clerk(jobs: [Repair], listed_count: Size, follow_up_file: Path) -> Exit {
  is_all_ready = jobs[..listed_count].all(repair => repair.outcome() is :ready)
  var exit: Exit = if is_all_ready { :all_ready } else { :some_not_ready }
  var text = report.summary(jobs)
  {
    io.save(follow_up_file, report.follow_up_list(jobs))
    loose_ends = jobs.sum(repair => repair.loose_ends().size)
    if loose_ends > 0 {
      text.add(
        "Follow up on {loose_ends.with_noun("order", "orders")}, listed in {follow_up_file}\n"
      )
      exit = :needs_follow_up
    }
  } catch e {
    exit = complain(:cannot_write, "the follow-up list wasn't saved: {e}")
  }

  io.write_stdout(text) catch e { exit = complain(:cannot_write, "the report was lost: {e}") }
  exit
}

fn main() -> u8 {
  options = cli.read<Options>("order-parts") catch e { return cli.report(e) }
  (exit, received) = sockets.until_signal([:int, :term, :hup], time_to_stop, () => {
    run(options) catch e { complain(:cannot_start, "{e}") }
  })

  // Shells expect a program to end by the signal that it received.
  if received is some(signal) { Signals.exit_with_signal(signal) }
  exit.code
}
