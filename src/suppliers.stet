// The suppliers' web services. SUPPLIERS.md is their contract.
import json { Json }
import web
import ./orders { Order, Quantity, Status }

const call_timeout = 10s
const longest_retry_after = 5m

pub type Suppliers { a: web.Client, b: web.Client }

// The clients have no `retry`, since only the worker knows when a call may be repeated.
pub fn Suppliers.from_env() -> Suppliers {
  Suppliers {
    a: web.from_env(url: "SUPPLIER_A_URL", bearer: "SUPPLIER_A_TOKEN"),
    b: web.from_env(url: "SUPPLIER_B_URL", bearer: "SUPPLIER_B_TOKEN"),
  }
}

// How a call ended.
pub type Answer =
  | reported(Status)
  | busy(Trouble)     // It wasn't carried out, and may work later.
  | refused(Trouble)  // It wasn't carried out, and trying again won't help.
  | unknown(Trouble)  // It may have been carried out, or may yet be.

pub data Trouble { reason: Text, retry_after: Duration = 0s }

// How long the supplier asked us to wait before the next call.
pub fn Answer.retry_after(self) -> Duration {
  match self {
    :reported(_) => 0s
    :busy(trouble) | :refused(trouble) | :unknown(trouble) => trouble.retry_after
  }
}

data NewOrder is Json { reference: Text, part: Text, quantity: Quantity }
data Report is Json { reference: Text, status: Status }

pub fn Suppliers.place(self, order: Order) -> Answer {
  body =
    json.encode(NewOrder { reference: order.reference, part: order.part, quantity: order.quantity })
  @call(order, "/orders", web.Request { method: "POST", body: :json(body) })
}

pub fn Suppliers.status(self, order: Order) -> Answer {
  @call(order, "/orders/{order.reference}", web.Request {})
}

pub fn Suppliers.cancel(self, order: Order) -> Answer {
  @call(order, "/orders/{order.reference}/cancel", web.Request { method: "POST" })
}

spec fn is_report(response: web.Response, reference: Str, status: Status) -> Bool {
  response.body.utf8() is some(body)
    and json.try_decode<Report>(body) is some(report)
    and report.reference == reference
    and report.status == status
    and if status is :no_such_order {
      response.status == 404
    } else {
      200 <= response.status <= 299
    }
}

fn Suppliers.call(self, order: Order, path: Url, request: web.Request) -> Answer {
  // A call is taken not to have been carried out only if it was never sent, or its answer says so.
  claim web.Client.send.calls.size == 1
  claim if result is :busy(_) | :refused(_) {
    any web.Client.send(_, _, _) returned sent {
      sent is :not_sent(_) | :invalid(_)
        or (sent is :response(response) and response.status is 400 | 401 | 403 | 404 | 422 | 429)
    }
  }

  // A status is believed only from an answer that names this order.
  claim if result is :reported(status) {
    any web.Client.send(_, _, _) returned sent {
      sent is :response(response) and is_report(response, order.reference, status)
    }
  }

  api = match order.supplier {
    :a => @a
    :b => @b
  }

  sent = api.send(path, web.Request { ..request, timeout: call_timeout })
  trouble = Trouble { reason: sent.describe() }
  match sent {
    :response(response) => read_response(response, order.reference, Clock.now())
    :not_sent(cause) => if cause.is_lasting() { :refused(trouble) } else { :busy(trouble) }
    :invalid(_) => :refused(trouble)
    :timed_out | :lost(_) | :truncated(_, _) | :too_large(_, _) => :unknown(trouble)
    // The client says "canceled" of the call, which a clerk would take to mean the order.
    :canceled(_) => :unknown(Trouble { reason: "no answer before the worker stopped" })
  }
}

fn read_response(response: web.Response, reference: Str, now: Moment) -> Answer {
  // A bare 404 may come from a proxy or a wrong address, so a report has to name the order.
  if response.body.utf8() is some(body)
      and json.try_decode<Report>(body) is some(report)
      and report.reference == reference {
    is_expected = if report.status is :no_such_order {
      response.status == 404
    } else {
      response.ok()
    }

    if is_expected { return :reported(report.status) }
  }

  if response.ok() {
    return :unknown(Trouble { reason: "the answer couldn't be read" })
  }

  trouble = Trouble {
    reason: "HTTP {response.status}",
    retry_after: response.retry_after(now, longest_retry_after) else 0s,
  }

  match response.status {
    429 => :busy(trouble)
    400 | 401 | 403 | 404 | 422 => :refused(trouble)
    else => :unknown(trouble)
  }
}
