// Both suppliers, as SUPPLIERS.md describes them. They don't recognize a repeated order, so that
// only the worker can keep a part from being bought twice.
import json
import server/scenarios { FakeResponse, PeerRequest, Peers }

// A word in a part's name says how the supplier treats it:
// - gone: it's unavailable.
// - slow: it's pending for 20 s.
// - stuck: it's pending until the test decides.
// - late: the answer to its order takes 8 s, which is just in time.
// - mute: the answer to its order takes 20 s, which is too long.
// - shipped: it can't be canceled.
pub data HeldOrder { supplier: Text, part: Text, quantity: Int, at: Moment, decision: Text? = none }

pub fn HeldOrder.status(self, now: Moment) -> Text {
  if @decision is some(status) { return status }
  if @part.contains("stuck") or (@part.contains("slow") and now < @at + 20s) { return "pending" }
  if @part.contains("gone") { "unavailable" } else { "confirmed" }
}

pub shared type FakeSuppliers { pub orders: Map<Text, HeldOrder> = Map() }

pub FakeSuppliers is Peers {
  fn respond(edit self, request: PeerRequest) -> FakeResponse {
    expect request.header("authorization") == "Bearer token-{request.peer}"
    match request.route {
      ["POST", "orders"] => @place(request)
      ["GET", "orders", reference] => @report(reference, request)
      ["POST", "orders", reference, "cancel"] => @cancel(reference, request)
      else => FakeResponse { status: 404 }
    }
  }
}

// Settles an order without the worker, as after a phone call.
pub fn FakeSuppliers.decide(edit self, part: Str, status: Str) {
  for _, edit order in @orders {
    if order.part == part { order.decision = status }
  }
}

fn FakeSuppliers.place(edit self, request: PeerRequest) -> FakeResponse {
  reference = request.text_at("reference")
  part = request.text_at("part")

  // Nothing is bought twice. No test uses a part's name in two repairs.
  expect not @orders.has(reference) and not @orders.any((_, order) => order.part == part)

  quantity = request.int_at("quantity")
  @orders[reference] = HeldOrder { supplier: request.peer, part, quantity, at: request.at }
  delay_ms = if part.contains("mute") { 20_000 } else if part.contains("late") { 8000 } else { 0 }
  FakeResponse { ..@report(reference, request), delay_ms }
}

fn FakeSuppliers.cancel(edit self, reference: Str, request: PeerRequest) -> FakeResponse {
  if edit @orders.get(reference) is some(order)
      and order.status(request.at) is "pending" | "confirmed" {
    if order.part.contains("shipped") { return FakeResponse { status: 422 } }
    order.decision = "canceled"
  }

  @report(reference, request)
}

fn FakeSuppliers.report(self, reference: Str, request: PeerRequest) -> FakeResponse {
  body = json.object().put("reference", reference)
  order = @orders.get(reference)
    else return FakeResponse { status: 404, body: body.put("status", "no_such_order").finish() }

  expect order.supplier == request.peer
  FakeResponse { body: body.put("status", order.status(request.at)).finish() }
}
