// order-parts REPAIRS
//
// SUPPLIER_A_URL and SUPPLIER_B_URL say where the suppliers are, and SUPPLIER_A_TOKEN and
// SUPPLIER_B_TOKEN are the shop's tokens there.
import cli
import client
import io
import ./repairs_file
import ./report
import ./suppliers { Suppliers }
import ./worker

// Orders the parts for a file of repairs.
data Options {
  repairs: cli.File,  // a CSV file with the columns repair, part, quantity and supplier
}

Options is cli.Cli { repairs as "REPAIRS" }

table Exit       | code: u8 {
  all_ready      | 0
  some_not_ready | 1
  cannot_start   | 2
  cannot_write   | 4
}

fn complain(exit: Exit, message: LogLine) -> Exit {
  _ = io.report(exit.code, "order-parts: {message}")
  exit
}

fn run(options: Options) -> Exit {
  services = Suppliers.from_env() catch e { return complain(:cannot_start, "{e}") }
  var repairs = repairs_file.parse(io.read_text(options.repairs.path())) catch e {
    return complain(:cannot_start, "{e}")
  }

  // The report says what went wrong with each order, so the client needn't log every call.
  with Http = client.new_pool(quiet: true) { worker.work(services, edit repairs) }

  io.write_stdout(report.summary(repairs)) catch e {
    return complain(:cannot_write, "the report was lost: {e}")
  }

  if repairs.all(repair => repair.outcome() is :ready) { :all_ready } else { :some_not_ready }
}

fn main() -> u8 {
  options = cli.read<Options>("order-parts") catch e { return cli.report(e) }
  run(options).code
}
