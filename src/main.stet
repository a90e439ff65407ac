// order-parts REPAIRS
import cli
import io
import ./repairs_file

// Orders the parts for a file of repairs.
data Options {
  repairs: cli.File,  // a CSV file with the columns repair, part, quantity and supplier
}

Options is cli.Cli { repairs as "REPAIRS" }

const cannot_start: u8 = 2

fn main() -> u8 {
  options = cli.read<Options>("order-parts") catch e { return cli.report(e) }
  listed = repairs_file.parse(io.read_text(options.repairs.path())) catch e {
    return io.report(cannot_start, "order-parts: {e}")
  }

  for repair in listed {
    Console.print("{repair.name}: {repair.orders.size} to order")
  }

  0
}
