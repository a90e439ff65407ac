# Notes

## Open questions about the spec
- **What if an order can't be placed, though its part isn't unavailable?** Say the supplier is down
  for every try, or refuses our token. The spec cancels only for an unavailable part, so the
  repair's other orders are kept, the repair is reported as incomplete, and another run finishes it.
- **When does "no such order" count as confirmation?** An order that timed out may still be on its
  way when the supplier is asked about it. So the suppliers' contract has them act on an order within
  30 seconds or never, and "no such order" counts only if we asked after that.

## Rules that must always hold
1. Nothing is bought twice, even if the worker is killed, run again or run twice at once.
2. An order that may have gone through is sent again only after its supplier has confirmed that it
   has no such order.
3. If a part is unavailable, every other order for that repair is canceled, however late its
   confirmation comes, or else the clerk is told that it wasn't.
4. One repair's trouble never cancels another repair's orders.
5. A repair is reported as ready only if every one of its parts is confirmed.
6. Once it's told to stop, the worker places nothing new.
7. No order is forgotten: each one that's still uncertain or uncanceled is in the clerk's follow-up
   list.
