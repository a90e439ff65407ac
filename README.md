# order-parts

Orders the parts for a file of repairs from two suppliers at once, and reports how each repair ended.
If a part is unavailable, it cancels that repair's other orders. An order that times out is sent
again only once the supplier confirms that it has no such order. SUPPLIERS.md has the suppliers' calls.

## Running it
`stet build` writes tmp/main, and `stet release` writes a release to out/.

    cat > repairs.csv <<END
    repair,part,quantity,supplier
    R-1041,drive belt,2,a
    R-1041,water pump,1,b
    R-1042,fan motor,1,b
    END
    export SUPPLIER_A_URL=https://a.example SUPPLIER_A_TOKEN=your-token
    export SUPPLIER_B_URL=https://b.example SUPPLIER_B_TOKEN=your-token
    mkdir records    # only once
    tmp/main repairs.csv records

If the pump is unavailable, that prints:

    R-1041: canceled
      2 x drive belt from a: canceled
      1 x water pump from b: unavailable
    R-1042: ready
      1 x fan motor from b: confirmed

A repair ends as *ready*, *canceled*, *not fully canceled* or *incomplete*. Every order that the shop
may have to pay for, in a repair that isn't ready, is listed in **records/follow-up.csv**, with its
reference at the supplier and what to do about it.

Ctrl-C, SIGTERM or SIGHUP stops it at once, and it still writes the list and the report. After a stop,
a crash or an outage, run the same command again, and it carries on. **Always use the same records
folder,** since that's how it knows what has been bought, and give each repair a name that's never
used again, such as its ticket number.

| Exit code | Meaning |
|-|-|
| 0 | Every repair in the file is ready. |
| 1 | Some aren't, but there's nothing to follow up. |
| 2 | It couldn't start, and ordered nothing. |
| 3 | There are orders to follow up. |
| 4 | The records, the list or the report couldn't be written. |

After a stop, it ends by the signal that it received, even if the list couldn't be written.

A call times out after 10 s. In one run, an order is sent up to 5 times, asked about up to 15 times
after each, and canceled up to 15 times. The pauses double from 1 s to 30 s.

## Damage to the records
The records are a log, in orders.0 and orders.1, and a tally of its entries, in orders.tally. The log
also leaves orders.end, which isn't needed. A kill or a power cut doesn't damage the records. If
something else does:

| Damage | What the next run does |
|-|-|
| The log's end is cut off or garbled, or the log is an older copy, and it has lost only what became of some orders | It says so, and asks for each order's status before sending it. |
| The tally is empty, garbled or missing | The same. |
| The log has lost a run's new or changed repairs, or has been removed | It refuses to start. List every recent repair in the file and empty orders.tally, and it asks about each order. |
| The log is garbled before its end, or has been emptied | It refuses to start. Restore a backup or remove both files, and then do as in the row above. |

**It can't notice** a loss if the log and the tally are both removed, or both set back. That happens if
the whole folder is emptied or restored from a backup, and it can happen if the log's end is damaged
during a power cut, since the tally isn't synced. It would then send an order again, with the same
reference. So in those cases, make orders.tally an empty file. And if the tally is empty, garbled or
missing, a lost repair that isn't in the file is forgotten.

## What's proved
The proofs cover one run at a time, and take a supplier at its word.

**Not buying twice**
- An order that may have gone through is sent again only after a status call has answered "no such
  order". That answer counts only if it was asked for 30 s or more after the send had ended, or after
  this run took up an earlier run's order. The records don't free an order any sooner either.
- A call is taken not to have been carried out only if it was never sent, or got a 400, 401, 403, 404,
  422 or 429. A status is believed only from an answer that names the order. That each call goes to
  the right supplier and path, and that the HTTP client doesn't repeat it, are only tested.
- An order is sent only after it has been added to the log as uncertain, and the log has said that
  the entry is on the disk.
- An entry that's read from the log is the one that was saved, and changes just the repairs or the
  order that it names. A log in which one reference names two orders is refused, which is checked as
  it's read. That every entry reaches the disk and is read again, in order, is left to Stet's
  server/wal, and is only tested here. So is noticing damage.
- The worker gets a repair only after it has been looked up in the records by its name, as Stet's
  unicode.name_key compares names. Every order that they show as sent keeps its supplier, quantity and
  state, except that a confirmation may be asked for again. If they may have lost their end, all that's
  proved is that no order is taken to be unsent. Reading the file, and that its rows reach that lookup
  unchanged but for a retyped part's reference, are only tested.

**Canceling**
- An order is canceled only after its repair has been called off. A repair is called off only if it
  started the run with an unavailable or canceled order, or a supplier reports that of one of its own.
- Such a report does call it off. Each order waits for its repair's others, and isn't placed after
  that. If the repair is called off by then, it's canceled until the supplier says that nothing is
  owed, refuses, or has been tried 15 times, or the worker is stopped. That the wait ends neither too
  early nor too late, and that only a stop keeps a call from getting its turn, are only tested.

**Stopping**
- An order is sent only if the worker has looked for a stop since saving it, and found none. That a
  signal is seen as a stop, and promptly, and that the list is then written, are only tested.

**Reporting**
- In a run, an order becomes confirmed only if its supplier has said so, and unavailable or canceled
  only if it has said one of those. One that may have gone through goes back to "not ordered" only
  when it's free to be sent again, as above.
- A repair counts as ready exactly when all its orders are confirmed, and as canceled only if none
  is confirmed, pending or uncertain.
- The orders chosen for follow-up are exactly those that are uncertain, pending, or confirmed for a
  repair that isn't ready. Each gets a row with its repair, part and reference.
- An earlier repair that has such an order is taken up by every run that starts, whether or not it's
  in the file. After damage to the records, that's only tested. So are the rows' other cells, saving
  the list, the report and the exit code.

## What's only tested
The rest, including the pauses and Retry-After. The tests run the whole program against fake suppliers
that would sell a part twice, with lost and late calls, stops, kills, power cuts, a slow or failing
disk and two runs at once. Some run generated files of up to six rows, through up to four runs, and judge them
by src/shop_model.tests. One cuts or changes a small log at each of its bytes. test/run.py runs the
built program over real sockets. By hand, 100,000 repairs of three parts took 99 s and 200 MB against
local suppliers.

All of this relies on the suppliers keeping their contract, above all its 30 s limit on late orders.
