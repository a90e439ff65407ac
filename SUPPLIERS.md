# The suppliers' contract

Both suppliers offer the same three calls. Each call has `Authorization: Bearer TOKEN`, and names
the order by a reference that the worker chooses.

| To | Call |
|-|-|
| place an order | `POST /orders` with `{"reference": "…", "part": "belt", "quantity": 2}` |
| ask for its status | `GET /orders/REFERENCE` |
| cancel it | `POST /orders/REFERENCE/cancel`, which is safe to repeat |

Each one answers with the order's status after the call, as `{"reference": "…", "status": "…"}`.

| HTTP | Status | Meaning |
|-|-|-|
| 2xx | `pending` | The supplier has the order, and will confirm it or find the part unavailable. |
| 2xx | `confirmed` | The part is bought. |
| 2xx | `unavailable` | The part can't be had, and nothing is owed. This is final. |
| 2xx | `canceled` | The order is canceled, and nothing is owed. This is final. |
| 404 | `no_such_order` | The supplier has no order with this reference. |

Any other answer is a failure, which may have a `Retry-After` header.

| HTTP | Meaning |
|-|-|
| 429 | Nothing was done. Try again later. |
| 400, 401, 403, 404, 422 | Nothing was done, and trying again won't help. A cancellation that comes too late gets 422. |
| anything else, or no answer | The call may have been carried out. |

**A supplier acts on an order within 30 seconds of its being sent, or never,** and from then on
reports its status. The worker relies on this to know that a lost order won't turn up later.

A part of a repair always has the same reference. A supplier that's sent one that it already has
should report that order and not make another. The worker doesn't rely on this, but it protects a
shop that has lost its records.
