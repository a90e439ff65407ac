# Notes

## Open questions about the spec
- **What if an order can't be placed, though its part isn't unavailable?** Say the supplier is down
  for every try, or refuses our token. The spec cancels only for an unavailable part, so the
  repair's other orders are kept, the repair is reported as incomplete, and another run finishes it.
- **When does "no such order" count as confirmation?** An order that timed out may still be on its
  way when the supplier is asked about it. So the suppliers' contract has them act on an order within
  30 seconds or never, and "no such order" counts only if we asked after that.
- **What if the shop keeps a part that was too late to cancel?** An order leaves the follow-up list
  only when its supplier reports it canceled or its repair becomes ready, so that one stays listed.
  The clerk has no way to dismiss it.
- **Should every order be asked about before it's first sent?** Today the records are trusted unless
  they show damage. So a folder that's emptied, or restored whole from a backup, has its orders sent
  again, and only a supplier that recognizes the reference stops a second purchase. Asking first would
  catch that, for one more call for each order.
- **Can a supplier's address change?** Today it can, so nothing notices if a or b is pointed at the
  other company. An uncertain order is then denied there and bought again. The records could keep the
  addresses and refuse others, but then a supplier that moves would need a way to say so.
- **Should a ready repair be checked again?** Today it isn't, so it's still reported ready after one
  of its orders is canceled by phone, or if its name and rows are used again for a new job. Checking
  would catch the first, for a call for each part in each run.
- **Does a shop list over 256 repairs at once?** The rest wait for one of those to end. If they're all
  held up at one supplier, that's minutes, even for a repair that needs only the other.
- **Is the follow-up list opened in Excel?** It's UTF-8 with no byte-order mark, which suits scripts,
  but Excel needs that mark to show accented letters.

## Rules that must always hold
1. Nothing is bought twice, even if the worker is killed, run again or run twice at once, or the log
   loses its end.
2. An order that may have gone through is sent again only after its supplier has confirmed that it
   has no such order.
3. If a part is unavailable, every other order for that repair is canceled, however late its
   confirmation comes, or else the clerk is told that it wasn't.
4. One repair's trouble never cancels another repair's orders.
5. A repair is reported as ready only if every one of its parts is confirmed.
6. Once it's told to stop, the worker places nothing new.
7. No order is forgotten: each one that's still uncertain or uncanceled is in the clerk's follow-up
   list.

## Other rules
- A file with any mistake is refused whole, before anything is ordered.
- Names of repairs and parts ignore capitals, any kind of space at their ends, and whether an accent
  is typed apart from its letter. Any other difference makes a new name. A repair is reported under
  the spelling that it first had. If old records have one name in two spellings, it can't be listed.
- Other columns and empty rows are skipped. But a file with all of the follow-up list's columns is
  refused.
- A repair lists each part once, even across suppliers. To get more, raise the quantity.
- Between runs, a part can be added to a repair, and one that's not ordered can be changed or
  removed. Changing or removing any other row of a listed repair is refused.
- A canceled repair stays canceled. To try again, list it under a new name.
- An order that's canceled at the supplier, as by phone, calls off its repair as an unavailable part
  does. A run asks again about an incomplete repair's confirmed orders, even if the file has dropped
  the parts that it lacked, but not about a ready one's.
- An earlier repair that has orders to follow up is checked, canceled and reported by every run. It
  gets new orders only if it's in the file.
- An order that the supplier has acknowledged is never sent again, even if it later denies having it.
- A refusal, such as a 401, isn't retried in that run. Retry-After is obeyed, up to five minutes,
  except that it doesn't hold back an order's first cancellation, or the calls about other orders.
- It works on 256 repairs at a time, with at most 16 calls open to each supplier.
- A stop abandons the calls that are open, and makes no more, not even to cancel. If it's still
  reading the file, it reports just the earlier repairs that have orders to follow up.
- If the records have lost the states of some orders, a run takes every order that they don't show as
  sent to be uncertain. So it asks first, which takes 30 s for each 256 repairs, and those rows can't
  be changed until it has.
- If the records can't be written, it stops in the same way.
- follow-up.csv is removed when a run starts and written when it ends, so a killed run leaves none.
  The next run's list has everything.
- A second run on the same records is refused while the first is going. The folder has to exist, and
  the first run says on standard error that it has started new records there.
- The records know the suppliers as a and b, so those must stay the same two companies.
- A supplier's address has to be https, unless it's on this machine.
