// The supplier and the mail relay here are scripted peers, so these tests can set the timing of
// each reply, and see what crosses the network.
import client
import fake_net
import settings
import test_peers { Step, response_steps, send, with_peers }
import web
import zone { Zone }
import ./failure { relay_reason }
import ./reply { HoldFailure }
import ./samples { hold_json, names_code, sample_company, sample_hold, sample_job }

with fake_net, Http = client.new_pool(quiet: true)

const supplier_port = 80
const relay_port = 25

// How the two peers behave. The hold lasts from the start of the test.
data Script {
  hold_status: Int = 201,
  hold_lasts: Duration = 96h,
  hold_delay_ms: Int = 5,
  relay_delay_ms: Int = 5,           // before each of its replies
  read_pause_ms: Int = 0,            // after it asks for the email, and before it reads any of it
  last_line_steps: List<Step> = [],  // what it does when it has all but the email's last line
  greeting: Text = "220 relay",
  replies: List<(Text, Text)> = [],   // what it says to some commands, in place of its usual reply
  final_delay_ms: Int = 0,            // before its final reply, on top of the usual delay
  final_reply: Text? = "250 queued",  // With none, the relay hangs up.
}

// A reason is the relay's failure, as the roofer is told it.
type Outcome = sent | no_hold | expired | not_sent(reason: Text) | perhaps_sent(reason: Text)

// `arrivals` has the time at which the relay got each whole email.
data Run { outcome: Outcome, was_relay_called: Bool, arrivals: List<Moment> }

type FakeRelay { script: Script, is_in_body: Bool = false, arrivals: List<Moment> = [] }

fn FakeRelay.reply(self, line: Str) -> List<Step> { [send(@script.relay_delay_ms, "{line}\r\n")] }

fn FakeRelay.hear(edit self, edit received: List<u8>) -> List<Step> {
  if @is_in_body {
    if received.ends_with("\r\nRidgeline Roofing\r\n") { return @script.last_line_steps }
    if test_peers.read_until(edit received, "\r\n.\r\n") is none { return [] }
    @is_in_body = false
    @arrivals.push(Clock.now())
    line = @script.final_reply else return [Step { action: :close }]
    return [send(@script.relay_delay_ms + @script.final_delay_ms, "{line}\r\n")]
  }

  command = test_peers.read_line(edit received) else return []
  if command.starts_with("QUIT") { return [Step { action: :close }] }
  for (verb, reply) in @script.replies {
    if command.starts_with(verb) { return @reply(reply) }
  }

  if not command.starts_with("DATA") { return @reply("250 ok") }

  @is_in_body = true
  var steps = @reply("354 go on")
  if @script.read_pause_ms > 0 {
    steps.push(Step { action: :limit_reads(0, 1) })
    steps.push(Step { after_ms: @script.read_pause_ms, action: :limit_reads(65_536, 1) })
  }

  steps
}

fn issue_sample() -> Outcome {
  address = settings.parse_peer("relay:25") else panic("that's an address")
  issuer = Issuer {
    company: sample_company(),
    supplier: Supplier(web.Client { site: web.site("http://supplier:80") }),
    local: LocalZone { zone: Zone.new_utc(), is_spelled_out: false },
  }

  relay = mail.any_relay(address, start_tls: :never)
  _ = issuer.issue(sample_job(), relay) catch e {
    return match e {
      Unsent(unsent) => match unsent.why {
        :expired => :expired
        :not_sent(cause) => :not_sent(relay_reason(cause))
        :perhaps_sent(cause) => :perhaps_sent(relay_reason(cause))
      }
      HoldFailure(_) => :no_hold
      else => panic("the sample can be priced")
    }
  }

  :sent
}

fn completes_email(bytes: [u8]) -> Bool { bytes.ends_with("\r\n.\r\n") or bytes == ".\r\n".bytes }

fn play(script: Script) -> Run {
  expires_at = Clock.now() + script.hold_lasts
  var relay = FakeRelay { script }, was_relay_called = false
  played = with_peers(
    1h,
    [test_peers.Server { port: supplier_port }, test_peers.Server { port: relay_port }],
    [],
    (event, received) => {
      if event.port == relay_port {
        was_relay_called = true
        return if event.kind is :opened {
          relay.reply(script.greeting)
        } else {
          relay.hear(edit received)
        }
      }

      if test_peers.read_http_message(edit received) is none { return [] }
      response_steps(script.hold_delay_ms, script.hold_status, hold_json(sample_hold(expires_at)))
    },
    () => issue_sample(),
  )

  // Whatever the script, an email is only completed after the supplier has granted a hold, and when
  // the clock last read less than its expiry.
  expect before Net.write(_, bytes) {
    if completes_email(bytes) {
      any Http.send returned :ok(:response(response)) { response.status == 201 }
        and last Clock.now returned now
        and now < expires_at
    }
  }

  // Each last line reaches the relay in time, unless its write stalled and was given up.
  last_lines = Net.write.calls.filter(call => completes_email(call.args.bytes))
  expect last_lines.size <= 1
  expect last_lines.count(call => call.result is not some(:timed_out)) == relay.arrivals.size
  expect relay.arrivals.all(arrival => arrival < expires_at)

  outcome = played.result else panic("the run never ended")
  if outcome is :not_sent(reason) | :perhaps_sent(reason) { expect not names_code(reason) }
  Run { outcome, was_relay_called, arrivals: relay.arrivals }
}

test "the email waits for the hold, however long that takes" {
  run = play(Script { hold_delay_ms: each(0, 9000) })
  expect run.outcome == :sent and run.arrivals.size == 1
}

test "without a hold, the relay is never called" {
  run = play(each(Script { hold_status: each(422, 503) }, Script { hold_delay_ms: 11_000 }))
  expect run.outcome == :no_hold and not run.was_relay_called
}

test "a hold that has expired, or has only 16 minutes left, isn't quoted" {
  run = play(Script { hold_lasts: each(-24h, 0s, 1m, 16m) })
  expect run.outcome == :expired and not run.was_relay_called
}

test "a hold with just over 16 minutes left is quoted" {
  expect play(Script { hold_lasts: 16m + 1s }).outcome == :sent
}

test "a hold that runs out while the relay is slow stops the email" {
  run = play(Script { hold_lasts: 20m, relay_delay_ms: 70_000 })
  expect run.outcome == :expired and run.was_relay_called and run.arrivals.is_empty()
}

// The hold has little more than 16 minutes left, and the relay stops reading just before the
// email's last line. The network has no room for that line, so its write has to wait.
fn stall_last_line(pause_ms: Int) -> Run {
  fake_net.Network.set_faults(fake_net.Faults { ..fake_net.no_faults, buffer_bytes: 1 })
  last_line_steps: List<Step> = [
    Step { action: :limit_reads(0, 1) },
    Step { after_ms: pause_ms, action: :limit_reads(100, 1) },
  ]
  play(Script { hold_lasts: 16m + 5s, last_line_steps })
}

test "an email whose last line stalls briefly still goes" {
  run = stall_last_line(20_000)
  expect run.outcome == :sent and run.arrivals.size == 1
}

test "an email whose last line stalls for long is given up before the hold expires" {
  run = stall_last_line(each(35_000, 70_000))
  expect run.outcome is :perhaps_sent(_) and run.arrivals.is_empty()
}

// The whole email fits in the network's buffers, so no write stalls, and the tool can't recall it.
test "a relay that's slow to read doesn't get an email after its hold has expired" {
  run = play(Script { hold_lasts: 63s, read_pause_ms: 70_000 })
  expect run.outcome == :expired and run.arrivals.is_empty()
}

type HoldSeconds = Int where 0 <= it <= 1800
type ReplySeconds = Int where 0 <= it <= 130  // The tool waits two minutes for a reply.
type PauseSeconds = Int where 0 <= it <= 900  // the longest stall that NOTES.md allows for

test "wherever the relay is slow, it gets and accepts an email only while the hold lasts" (
  hold: HoldSeconds,
  reply_delay: ReplySeconds,
  read_pause: PauseSeconds,
  final_delay: PauseSeconds,
) {
  expires_at = Clock.now() + 1s * hold
  run = play(Script {
    hold_lasts: 1s * hold,
    relay_delay_ms: 1000 * reply_delay,
    read_pause_ms: 1000 * read_pause,
    final_delay_ms: 1000 * final_delay,
  })

  expect run.arrivals.all(arrival => arrival < expires_at)
  if run.outcome is :sent { expect run.arrivals.size == 1 and Clock.now() < expires_at }
}

test "whatever the timing, the outcome says whether the email arrived" (
  hold_seconds: u8,
  hold_delay_ms: u8,
  relay_delay_ms: u16,
) {
  run = play(Script { hold_lasts: 8s * hold_seconds, hold_delay_ms, relay_delay_ms })
  expect run.outcome is :sent | :expired
  expect run.arrivals.size == if run.outcome is :sent { 1 } else { 0 }
}

test "an email that the relay refuses is reported as not sent" {
  script = each(
    Script { replies: [("RCPT", each("550 5.1.1 no such user", "450 try later"))] },
    Script { final_reply: each("554 that looks like spam", "451 try later") },
  )
  expect play(script).outcome is :not_sent(_)
}

test "an email that the relay doesn't confirm may have been sent, and isn't sent again" {
  run = play(
    each(Script { final_reply: each(none, "nonsense") }, Script { final_delay_ms: 601_000 })
  )
  expect run.outcome is :perhaps_sent(_) and run.arrivals.size == 1
}

test "an email that went in time is reported as sent, even if the relay is slow to take it" {
  script = each(Script { read_pause_ms: 590_000 }, Script { final_delay_ms: 590_000 })
  run = play(Script { ..script, hold_lasts: 16m + 1s })
  expect run.outcome == :sent and run.arrivals.size == 1
}

test "an email that the relay reads after the tool has stopped waiting may have been sent" {
  run = play(Script { read_pause_ms: 1_200_000 })
  expect run.outcome is :perhaps_sent(_) and run.arrivals.size == 1
}

test "an email is given up after 15 minutes, even if no one reply is late" {
  run = play(Script { relay_delay_ms: 110_000, final_delay_ms: 300_000 })
  expect run.outcome is :perhaps_sent(_) and run.arrivals.size == 1
}

test "a relay that wants a login is explained by SMTP_LOGIN" {
  run = play(Script { replies: [("MAIL", "530 5.7.0 Authentication required")] })
  expect run.outcome is :not_sent(reason)
    and reason.contains("530 5.7.0")
    and reason.contains("SMTP_LOGIN")
}

test "a refusal at EHLO has its code, and no advice that can't be followed" {
  expect play(Script { replies: [("EHLO", "421 try later")] }).outcome
    == :not_sent("the relay isn't accepting mail right now (421 at hello)")
}

type Stage = greeting | hello | sender | recipient | data | last_line
type RefusalCode = Int where 400 <= it <= 559

fn refusing_at(stage: Stage, reply: Text) -> Script {
  match stage {
    :greeting => Script { greeting: reply }
    :hello => Script { replies: [("EHLO", reply), ("HELO", reply)] }
    :sender => Script { replies: [("MAIL", reply)] }
    :recipient => Script { replies: [("RCPT", reply)] }
    :data => Script { replies: [("DATA", reply)] }
    :last_line => Script { final_reply: reply }
  }
}

// `play` checks that no reason has a name from code.
test "any refusal by the relay is given with its code, and a 530 with SMTP_LOGIN" (
  stage: Stage,
  drawn: RefusalCode,
) {
  code = each(drawn, 530)
  expect play(refusing_at(stage, "{code} no")).outcome is :not_sent(reason)
    and reason.contains("{code}")
    and reason.contains("SMTP_LOGIN") == (code == 530)
}
