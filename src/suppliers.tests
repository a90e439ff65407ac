const belt = Order { reference: "r7", part: "belt", quantity: 2, supplier: :b }

fn test_suppliers() -> Suppliers {
  Suppliers {
    a: web.Client { site: web.site("https://a.example") },
    b: web.Client { site: web.site("https://b.example") },
  }
}

fn answer_to_order(reply: web.SendResult) -> Answer {
  var http = web.FakeHttp { replies: [reply] }
  with Http = edit http { test_suppliers().place(belt) }
}

test "each call goes to the order's own supplier" {
  var http = web.FakeHttp { replies: [web.reply(500), web.reply(500), web.reply(500)] }
  with Http = edit http {
    _ = test_suppliers().place(belt)
    _ = test_suppliers().status(belt)
    _ = test_suppliers().cancel(belt)
  }

  expect http.sent.map(call => "{call.method} {call.url}") == [
    "POST https://b.example/orders",
    "GET https://b.example/orders/r7",
    "POST https://b.example/orders/r7/cancel",
  ]
  expect http.sent[0].body == `{"reference":"r7","part":"belt","quantity":2}`.bytes
}

test "a report counts only if it names the order and fits its HTTP status" {
  confirmed = `{"reference":"r7","status":"confirmed"}`
  missing = `{"reference":"r7","status":"no_such_order"}`
  expect answer_to_order(web.reply(201, confirmed)) is :reported(:confirmed)
  expect answer_to_order(web.reply(404, missing)) is :reported(:no_such_order)

  expect answer_to_order(web.reply(500, each(confirmed, missing))) is :unknown(_)
  expect answer_to_order(web.reply(404, each("Not Found", missing.replace("r7", "r8"))))
    is :refused(_)
}

test "an order is in doubt unless the answer shows that it wasn't taken" {
  reply = each(
    web.SendResult.timed_out,
    web.reply(200, "<html>"),
    web.reply(200, `{"reference":"r8","status":"confirmed"}`),
    web.reply(200, `{"reference":"r7","status":"no_such_order"}`),
    web.reply(302),
    web.reply(408),
    web.reply(409),
    web.reply(503),
  )
  expect answer_to_order(reply) is :unknown(_)
}

test "an order that wasn't taken says whether to try again" {
  expect answer_to_order(each(web.reply(429), :not_sent(:timed_out))) is :busy(_)
  expect answer_to_order(each(web.reply(401), web.reply(422), :not_sent(:denied))) is :refused(_)
}
