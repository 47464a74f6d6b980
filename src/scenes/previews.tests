// What `preview` prints, and when it fails.
import sim
import server/scenarios { CommandResult, Peers, checkpoint, run_command, wait }
import ../main {
  FakeSupplier, now, preview_command, refusal_by_both, reply_with, run_preview, sent_quote,
  whole_request, with_tool, with_whole_job,
}
import ../samples { hold_json, whole_hold }

with scenarios, Peers = FakeSupplier {}

test "a preview makes the same request, and prints the email's text and the materials' cost" {
  with_whole_job(() => {
    reply_with(hold_json(whole_hold()))
    since = checkpoint()
    run = run_preview()
    expect since.outgoing_calls("POST") is [request] and request.body == whole_request

    text = sent_quote().text
    expect run == CommandResult { stdout: "{text}\nNot sent. The materials cost you $3,514.87.\n" }
  })
}

test "a preview needs more than 16 minutes left on its hold" {
  with_whole_job(() => {
    reply_with(hold_json(whole_hold(now() + 16m)))
    run = run_preview()
    expect run.exit_code == 1
      and run.stdout == ""
      and run.stderr.contains("has expired or is about to")

    reply_with(hold_json(whole_hold(now() + 16m + 1s)))
    expect run_preview().exit_code == 0
  })
}

table Setback | exit_code: Int {
  refused     | 1
  short       | 1
  unpriced    | 1
  expired     | 1
  too_large   | 2
  garbled     | 3
}

test "a preview fails just as send does, and prints nothing" {
  setback = each(Setback.all)
  with_whole_job(() => {
    var hold = if setback is :expired { whole_hold(now()) } else { whole_hold() }
    if setback is :short { hold.items[3].quantity = 21 }
    if setback is :unpriced { hold.items[4].unit_price = 0 }
    if setback is :too_large { hold.items[4].unit_price = 90_000_000_000_000_000 }
    reply_with(
      if setback is :garbled { "<html>" } else { hold_json(hold) },
      status: if setback is :refused { 422 } else { 201 },
    )

    _ = refusal_by_both(setback.exit_code)
  })
}

test "whatever fails, a preview emails nobody, and prints a whole quote or nothing" {
  with_tool(() => {
    since = checkpoint()
    run = simulate(() => run_command(preview_command))
    wait(1m)

    expect Peers.holds.size <= 1 and since.outgoing_calls("MAIL").is_empty()
    if run.exit_code == 0 {
      expect run.stdout.ends_with("The materials cost you $3,107.37.\n")
    }

    if run.exit_code is 1 | 2 | 3 { expect run.stdout == "" }
  })
}
