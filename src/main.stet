// order-parts REPAIRS RECORDS
//
// SUPPLIER_A_URL and SUPPLIER_B_URL say where the suppliers are, and SUPPLIER_A_TOKEN and
// SUPPLIER_B_TOKEN are the shop's tokens there.
import cli
import client
import io
import ./records { Records }
import ./repairs_file
import ./report
import ./resuming
import ./suppliers { Suppliers }
import ./worker

// Orders the parts for a file of repairs.
data Options {
  repairs: cli.File,  // a CSV file with the columns repair, part, quantity and supplier
  records: cli.File,  // the folder for the shop's records, which is the same for every run
}

Options is cli.Cli { repairs as "REPAIRS", records as "RECORDS" }

table Exit       | code: u8 {
  all_ready      | 0
  some_not_ready | 1
  cannot_start   | 2
  cannot_write   | 4
}

fn complain(exit: Exit, message: LogLine) -> Exit {
  _ = io.report(exit.code, "order-parts: {message}")
  exit
}

// Fails only if it can't start, and then nothing has been ordered.
fn run(options: Options) -> Exit {
  services = Suppliers.from_env()
  listed = repairs_file.parse(io.read_text(options.repairs.path()))
  var journal = records.open(options.records.path())
  var jobs = resuming.resume(listed, journal.earlier)
  journal.save_repairs(jobs)

  var failure: Exit? = none

  // The report says what went wrong with each order, so the client needn't log every call.
  with Http = client.new_pool(quiet: true), Records = take journal {
    worker.work(services, edit jobs) catch e {
      failure = complain(:cannot_write, "stopped, since the records can't be written: {e}")
    }
  }

  io.write_stdout(report.summary(jobs)) catch e {
    failure = complain(:cannot_write, "the report was lost: {e}")
  }

  failure
    else if jobs.all(repair => repair.outcome() is :ready) { :all_ready } else { :some_not_ready }
}

fn main() -> u8 {
  options = cli.read<Options>("order-parts") catch e { return cli.report(e) }
  exit = run(options) catch e { complain(:cannot_start, "{e}") }
  exit.code
}
