// The supplier's server. README.md gives its API.
import json { Json }
import uuid
import web
import ./hold { Hold, Item }
import ./job { Positive }
import ./reply { HoldFailure, read_hold }

pub type Supplier { api: web.Client }

pub fn Supplier.new(api: web.Client) -> Supplier {
  // The tries share a key, so the last one's answer stands for them all, even if it's a refusal.
  retry = web.Retry { max_attempts: 3, keep_last_response: true }
  Supplier { api: web.Client { ..api, timeout: 10s, retry } }
}

data HoldRequest is Json { items: List<Item>, days: Positive }
data Refusal is Json { reason: Text } where not reason.is_blank()

// Every attempt has the same idempotency key, so a lost reply doesn't lead to a second hold.
pub fn Supplier.place_hold(self, items: List<Item>, days: Positive) -> Hold {
  // Every try asks for just those items, for that many days, and no other call is made.
  claim before web.Http.send(_, _, request) {
    request.method == "POST"
      and request.body is :json(written)
      and json.try_decode<HoldRequest>(written) is some(asked)
      and asked.items == items
      and asked.days == days
  }

  claim before web.Client.send(_, path, _) { path == "/holds" }
  claim never uses network except [web.Client.send]

  // A hold is only ever what the supplier's server sent as it granted one. The claims on
  // `read_hold` tie its id, expiry and items to that reply.
  claim if succeeds {
    last web.Client.send returned :response(granted)
      and granted.status is 200 | 201
      and last read_hold(given, asked) returned hold
      and identical(given, granted)
      and asked == items
      and hold == result
  }

  key = "{uuid.v4(Random.bytes(16))}"
  body = json.encode(HoldRequest { items, days })
  call = web.Request { method: "POST", headers: [("idempotency-key", key)], body: :json(body) }

  sent = @api.send("/holds", call)
  :response(response) = sent else fail HoldFailure.unconfirmed(:no_response(sent))
  match response.status {
    200 | 201 => read_hold(response, items)
    422 => {
      refusal = json.try_decode<Refusal>(response.body.utf8_lossy())
      fail HoldFailure.refused(refusal?.reason)
    }
    else => fail HoldFailure.unconfirmed(:other_status(response.status))
  }
}
