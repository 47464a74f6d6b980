// How `send` ends when both servers work, and when either of them or the network fails.
import sim
import tasks
import server/scenarios { CommandResult, OutgoingCall, Peers, checkpoint, set_peer, wait }
import ../hold { Hold }
import ../main { FakeSupplier, refusal, refusal_by_both, reply_with, run_send, with_tool }
import ../samples { names_code }

with scenarios, Peers = FakeSupplier {}

test "send places a hold and emails the homeowner its prices and expiry" {
  with_tool(() => {
    since = checkpoint()
    expect run_send() == CommandResult {
      stdout: """
        Sent a quote for $7,559.37 to zoe@home.example.
        Hold H-1 expires on Friday, March 5, 2027 at 3:00 AM CST.

        """,
    }

    [email] = since.outgoing_calls("MAIL") else panic("there's one email")
    expect email.header("subject") == "Your roofing quote for 12 Cañada Road"
    expect email.body.contains("Total: $7,559.37")
    expect email.body.contains("expire on Friday, March 5, 2027 at 3:00 AM CST")

    // The supplier learns nothing of the homeowner, and is the only one to get the token.
    expect since.places_reached("Road") == [:mail("zoe@home.example")]
    expect since.places_reached("placeholder-token") == [:peer("supplier")]
  })
}

// ## A server that fails

test "a supplier or a relay that's down ends with 3" {
  with_tool(() => {
    set_peer("smtp", :down)
    expect refusal(3).contains("hold H-1 was placed, but the email failed")

    set_peer("supplier", :down)
    expect refusal(3).contains("the supplier didn't confirm a hold")
  })
}

test "a supplier's 401 is explained by SUPPLIER_TOKEN, without showing it" {
  with_tool(() => {
    reply_with(`{"reason": "placeholder-token has expired"}`, status: 401)
    message = refusal_by_both(3)
    expect message.contains("401") and message.contains("SUPPLIER_TOKEN")
    expect not message.contains("placeholder")
  })
}

test "a relay that takes the email and hangs up ends with 4" {
  with_tool(() => {
    set_peer("smtp", :drop)
    run = run_send()
    expect run.exit_code == 4 and run.stderr.contains("the quote for hold H-1 may have been sent")
  })
}

// ## Any failure, and races

fn is_quote_for(email: OutgoingCall, hold: Hold) -> Bool {
  email.body.contains("under hold {hold.id}.") and Moment.from_ms(email.at) < hold.expires_at
}

test "whatever fails, there's at most one email, under a live hold, and the exit code is honest" {
  with_tool(() => {
    since = checkpoint()
    run = simulate(() => run_send())
    wait(1m)  // This lets anything that's still on its way arrive.

    emails = since.outgoing_calls("MAIL")
    expect Peers.holds.size <= 1 and emails.size <= 1
    expect emails.all(email => Peers.holds.any((_, hold) => is_quote_for(email, hold)))
    if run.exit_code == 0 { expect emails.size == 1 }
    if run.exit_code is 1 | 2 | 3 { expect emails.is_empty() }

    own_message = run.stderr.lines().first_where(line => line.starts_with("roofquote:")) else ""
    expect not names_code(own_message.replace(".json", ""))
      and not run.stderr.contains("placeholder")
  })
}

test "two runs at once each quote their own hold" {
  with_tool(() => {
    since = checkpoint()
    runs = simulate(only: [], () => tasks.map_index(2, _ => run_send()))
    expect runs.all(run => run.exit_code == 0) and Peers.holds.size == 2

    emails = since.outgoing_calls("MAIL")
    expect Peers.holds.all((_, hold) => emails.count(email => is_quote_for(email, hold)) == 1)
  })
}
