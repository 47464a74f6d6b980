// The supplier here is a scripted peer on a simulated network.
import client
import fake_net
import test_peers { Step, response_steps, with_peers }
import ./failure { refusal_reason, unconfirmed_reason }
import ./hold { HeldItem }
import ./money { Usd }
import ./order { order_for }
import ./samples { hold_json, names_code, sample_hold, sample_job }

with fake_net, Http = client.new_pool(quiet: true)

const friday = Moment.from_seconds(1_804_237_200)

// A reason is as the roofer is told it.
type Outcome = held(Hold) | refused(reason: Text) | no_price(sku: Text) | unconfirmed(reason: Text)

data Exchange { outcome: Outcome, requests: List<Text> }

fn outcome_of(items: List<Item>, days: Positive) -> Outcome {
  supplier = Supplier(web.Client { site: web.site("http://supplier:80") })
  Outcome.held(supplier.place_hold(items, days)) catch e {
    match e {
      :refused(given) => :refused(refusal_reason(given))
      :no_price(sku) => :no_price(sku)
      :unconfirmed(why) => :unconfirmed(unconfirmed_reason(why))
    }
  }
}

// Asks for a hold from a supplier that answers each request with the next of these replies.
fn ask_for(items: List<Item>, days: Positive, replies: [List<Step>]) -> Exchange {
  var requests = List<Text>()
  run = with_peers(
    5m,
    [test_peers.Server { port: 80 }],
    [],
    (_, received) => {
      requests.push(test_peers.read_http_message(edit received) else return [])
      replies[requests.size - 1]
    },
    () => outcome_of(items, days),
  )
  expect requests.size == replies.size
  Exchange { outcome: run.result else panic("the call never ended"), requests }
}

fn ask(replies: [List<Step>]) -> Exchange { ask_for(order_for(sample_job()).items(), 4, replies) }

fn grant(after_ms: Int) -> List<Step> {
  response_steps(after_ms, 201, hold_json(sample_hold(friday)))
}

test "a hold is asked for the job's bundles and rolls" {
  exchange = ask([grant(9000)])
  expect exchange.outcome == :held(sample_hold(friday))
  expect exchange.requests[0].starts_with("POST /holds ")
  expect exchange.requests[0].ends_with(
    `{"items":[{"sku":"ARCH-SLATE","quantity":72},{"sku":"SYN-10","quantity":3}],"days":4}`
  )
}

fn item_json(item: Item) -> Text {
  `{"sku":` + json.encode(item.sku) + `,"quantity":` + "{item.quantity}" + `}`
}

// The claim on `place_hold` reads the request back as a HoldRequest, so it wouldn't notice a change
// to that type's fields.
test "any order is written as README.md shows, on every try" (order: List<Item>, days: Positive) {
  items = "[{order.map(item_json).join(",")}]"
  expected = `{"items":` + items + `,"days":` + "{days}" + `}`
  exchange = ask_for(order, days, [response_steps(5, 503, ""), grant(5)])
  for request in exchange.requests {
    expect request.starts_with("POST /holds ") and request.cut_text("\r\n\r\n").1 == expected
  }
}

test "a hold can be granted with a 200, as well as a 201" {
  reply = response_steps(5, 200, hold_json(sample_hold(friday)))
  expect ask([reply]).outcome == :held(sample_hold(friday))
}

test "a refusal of a hold is final, and has the supplier's reason" {
  expect ask([response_steps(5, 422, `{"reason":"out of stock"}`)]).outcome
    == :refused("out of stock")
  expect ask([response_steps(5, 422, "<html>")]).outcome == :refused("it gave no reason")
}

test "any reason for refusing a hold is passed on, unless it's blank" (reason: Text) {
  expected = if reason.is_blank() { "it gave no reason" } else { reason.trim() }
  reply = response_steps(5, 422, json.object().put("reason", reason).finish())
  expect ask([reply]).outcome is :refused(given) and given.trim() == expected
}

// Tries each way that a call can fail and be made again.
fn setback() -> List<Step> {
  each(response_steps(5, each(429, 502, 503, 504), ""), grant(11_000), [Step { action: :reset }])
}

test "a busy, slow or dropped call for a hold is made again with the same key" {
  exchange = ask([setback(), grant(5)])
  expect exchange.outcome == :held(sample_hold(friday))
  expect exchange.requests[0].contains("idempotency-key: ")
  expect exchange.requests[0] == exchange.requests[1]
}

test "a refusal still counts if the supplier was busy at first" {
  exchange = ask([response_steps(5, 503, ""), response_steps(5, 422, `{"reason":"sold out"}`)])
  expect exchange.outcome == :refused("sold out")
}

test "the supplier's answer means the same, whatever tries came before it" {
  var replies = List<List<Step>>()
  for _ in 0..each(1, 2) { replies.push(setback()) }

  answer = each(grant(5), response_steps(5, each(200, 401, 409, 422, 500), `{"reason":"sold out"}`))
  replies.push(answer)
  expect ask(replies).outcome == ask([answer]).outcome
}

test "a supplier that never answers is tried three times" {
  expect ask([[], [], []]).outcome is :unconfirmed(_)
}

// Returns the expiry that's read from a hold which gives it like this.
fn expiry_read_from(written: Str) -> Moment? {
  body = `{"id":"H-1","expires_at":` + written + `,"items":[]}`
  :held(hold) = ask([response_steps(5, 201, body)]).outcome else return none
  hold.expires_at
}

test "an expiry is read with its offset, and isn't rounded up" {
  expect expiry_read_from(
    each(`"2027-03-05T09:00:00Z"`, `"2027-03-05T03:00:00-06:00"`, `"2027-03-05T14:30:00+05:30"`)
  ) == friday
  expect expiry_read_from(`"2027-03-05T08:59:59.999999999Z"`) == friday - 1us
}

test "an expiry that could mean two times isn't guessed at" {
  written = each(
    `"2027-03-05T09:00:00"`,
    `"2027-03-05"`,
    "1804237200",
    `"2027-03-05T09:00:00Z","expires_at":"2028-03-05T09:00:00Z"`,
  )
  expect expiry_read_from(written) is none
}

test "only a 200 or a 201 with a whole hold in it grants a hold" {
  good = hold_json(sample_hold(friday))
  reply = each(
    response_steps(5, each(202, 401, 500), good),
    response_steps(5, 201, good.first_bytes(good.size - 1)),
    response_steps(5, 201, good.replace("expires_at", "until")),
    response_steps(5, 201, good.replace(`"items":`, each(`"lines":`, `"items":null,"lines":`))),
    response_steps(5, 201, good.replace("H-1042", `H\nPay by wire`)),
  )
  expect ask([reply]).outcome is :unconfirmed(_)
}

test "a price that's negative or has a fraction of a cent is no price" {
  body = hold_json(sample_hold(friday)).replace("38.45", each("-38.45", "38.455"))
  expect ask([response_steps(5, 201, body)]).outcome is :held(hold)
    and hold.items[0] == HeldItem { sku: "ARCH-SLATE", quantity: 72, unit_price: none }
}

test "a price of 0 is reported, whatever else is wrong with the hold" {
  free_rolls = HeldItem { sku: "SYN-10", quantity: each(2, 3), unit_price: 0 }
  other = each(
    HeldItem { sku: "ARCH-SLATE", quantity: 71, unit_price: 38.45 },
    HeldItem { sku: "ARCH-SLATE", quantity: 72, unit_price: Usd.units(Int.max_value()) },
    HeldItem { sku: "SYN-10", quantity: 3, unit_price: 112.99 },
  )
  body = hold_json(Hold { ..sample_hold(friday), items: [other, free_rolls] })
  expect ask([response_steps(5, 201, body)]).outcome == :no_price("SYN-10")
}

// ## What the roofer is told

type Status = u16 where 200 <= it <= 599 and it != 422

// The library only gives these two to a call that follows redirects, or that a package makes.
type Unsent = web.NotSent where it is not :not_granted
type Lost = web.Lost where it is not :redirect_not_sent(_)

// All the ways that a call can end with neither a hold nor a refusal.
type Trouble =
  | not_sent(Unsent)
  | lost(Lost)
  | timed_out
  | truncated(web.Truncation)
  | too_large(web.TooLarge)
  | compressed
  | not_a_hold(json.Sample)
  | wrong_field(HoldField, json.Sample)

type HoldField = id | expires_at | items

fn Trouble.result(self, status: Status) -> web.SendResult {
  match self {
    :not_sent(why) => :not_sent(why)
    :lost(why) => :lost(why)
    :timed_out => :timed_out
    :truncated(why) => :truncated(status, why)
    :too_large(why) => :too_large(status, why)
    :compressed => :response(web.Response {
      status,
      headers: web.Headers.of([("content-encoding", "gzip")]),
      body: [0x1f, 0x8b],
    })
    :not_a_hold(sample) => :response(web.Response { status, body: concat([sample.tree().json()]) })
    :wrong_field(field, sample) => {
      others = if field is :items { "" } else { `"items": [], ` }
      body = concat(["\{{others}\"{field.name}\": {sample.tree().json()}\}"])
      :response(web.Response { status, body })
    }
  }
}

test "a supplier's failure gives its status, SUPPLIER_TOKEN for a 401, and no function's name" (
  trouble: Trouble,
  drawn: Status,
) {
  status: Status = each(drawn, 201, 401)
  sent = trouble.result(status)
  for _ in 0..3 { Http.send.answer_next(:ok(sent)) }

  :unconfirmed(reason) = outcome_of([], 4) else panic("there's no hold, and no refusal")
  expect not names_code(reason.replace("expires_at", ""))

  // After a retry, the library only reports the status of a reply that came whole.
  if sent is :response(_) or (sent.status() is not none and Http.send.calls.size == 1) {
    expect reason.contains("{status}") and reason.contains("SUPPLIER_TOKEN") == (status == 401)
  }
}
