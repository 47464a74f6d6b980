#!/usr/bin/env python3
# Sends quotes with the built program, $PROGRAM, over real sockets. Python's own parser reads each
# email, and its figures are compared with ones that are worked out here from the spec.
import datetime
import json
import math
import os
import pathlib
import random
import subprocess
import sys
import zoneinfo
from fractions import Fraction

example = pathlib.Path(__file__).resolve().parent.parent / "example"
sys.dont_write_bytecode = True
sys.path.insert(0, str(example))
import stand_ins

settings = {
    "SUPPLIER_URL": f"http://127.0.0.1:{stand_ins.start(stand_ins.Supplier)}",
    "SUPPLIER_TOKEN": "placeholder-token",
    "SMTP": f"127.0.0.1:{stand_ins.start(stand_ins.Relay)}",
    "SMTP_TLS": "off",
    "TZ": "UTC",
}
sample = json.loads((example / "job.json").read_text(encoding="utf-8"))


def send(job, stdout=subprocess.PIPE, **changes):
    """Runs send with these changes to the settings, where None leaves one unset."""
    pathlib.Path("job.json").write_text(json.dumps(job))
    command = [os.environ["PROGRAM"], "send", "job.json", "--company", example / "company.json"]
    env = {name: value for name, value in {**settings, **changes}.items() if value is not None}
    return subprocess.run(command, env=env, stdout=stdout, stderr=subprocess.PIPE, text=True)


def bundles_for(plane):
    multiplier = Fraction(round(math.hypot(12, plane["pitch"]) / 12 * 10_000), 10_000)
    features = sum(plane.get(feature, False) for feature in ["valleys", "hips", "dormers"])
    waste = Fraction([10, 15, 20, 20][features], 100)
    return math.ceil(Fraction(str(plane["plan_area"])) * multiplier * (1 + waste) / Fraction(100, 3))


def dollars(cents):
    return f"${cents // 100:,}.{cents % 100:02}"


def check_quote(job):
    run = send(job)
    assert run.returncode == 0, run.stderr
    mail = stand_ins.inbox.get_nowait()
    [to] = mail["to"].addresses
    assert {"name": to.display_name, "email": to.addr_spec} == job["homeowner"], to
    assert mail["from"] == "Ridgeline Roofing <quotes@ridgeline.example>", mail["from"]
    assert mail["subject"] == f"Your roofing quote for {job['address']}", mail["subject"]

    bundles = sum(bundles_for(plane) for plane in job["planes"])
    rolls = math.ceil(Fraction(bundles, 3 * job["underlayment"]["squares_per_roll"]))
    amounts = [bundles * 3845, rolls * 11299, round(Fraction(bundles * 18550, 3))]
    text = mail.get_content()
    assert f"(ARCH-SLATE): {bundles:,} bundle" in text and f"(SYN-10): {rolls:,} roll" in text, text

    # The amounts that the homeowner sees add up to the total that they see.
    shown = [line.split(" = ")[1] for line in text.splitlines() if " = " in line]
    assert shown == [dollars(amount) for amount in amounts], text
    assert f"Total: {dollars(sum(amounts))}" in text.splitlines(), text


def random_plane(rng):
    features = {feature: rng.random() < 0.4 for feature in ["valleys", "hips", "dormers"]}
    area = rng.randint(1, 500_000) / 100
    return {"name": "plane", "plan_area": area, "pitch": rng.randint(0, 24), **features}


check_quote(sample)

rng = random.Random(1)
for size in [1, 2, 7, 100_000]:
    homeowner = {"name": 'Lee, "Sam" <eve@else.example>', "email": "sam@home.example"}
    underlayment = {"sku": "SYN-10", "squares_per_roll": rng.choice([2, 4, 10])}
    planes = [random_plane(rng) for _ in range(size)]
    check_quote({**sample, "homeowner": homeowner, "underlayment": underlayment, "planes": planes})

run = send({**sample, "shingles": {"sku": "THATCH"}})
assert run.returncode == 1 and "we don't stock that" in run.stderr, run

# An email that went is reported as sent, even if its report meets a closed pipe or a full disk.
reader, writer = os.pipe()
os.close(reader)
for stdout in [writer] + ([open("/dev/full", "w")] if os.path.exists("/dev/full") else []):
    run = send(sample, stdout)
    assert stand_ins.inbox.get_nowait() and stand_ins.inbox.empty()
    assert run.returncode == 0 and "Sent a quote for $7,559.37" in run.stderr, run

# The stand-in has no TLS, which is required unless it's turned off.
for tls in [None, "", "on"]:
    run = send(sample, SMTP_TLS=tls)
    assert run.returncode == 3 and "STARTTLS" in run.stderr, run
    assert stand_ins.inbox.empty()

# It can't be turned off for another machine, or with a login.
for changes in [{"SMTP": "relay.example:25"}, {"SMTP_LOGIN": "ann:placeholder@127.0.0.1"}]:
    run = send(sample, **changes)
    assert run.returncode == 2 and "without TLS" in run.stderr, run


class ChosenExpiry(stand_ins.Supplier):
    expiry = None

    def reply(self, status, value):
        super().reply(status, {**value, "expires_at": self.expiry.isoformat()})


def times_around_changes(zone):
    """Gives the last second of each half hour around a coming year's changes of the clocks."""
    hour = datetime.timedelta(hours=1)
    start = datetime.datetime(datetime.date.today().year + 2, 1, 1, tzinfo=datetime.timezone.utc)
    for at in (start + hour * n for n in range(365 * 24)):
        if at.astimezone(zone).utcoffset() != (at - hour).astimezone(zone).utcoffset():
            yield from (at + hour * n / 2 - datetime.timedelta(seconds=1) for n in range(-2, 3))


# The email states the expiry as Python reads it from the machine's own zone files.
chosen_url = f"http://127.0.0.1:{stand_ins.start(ChosenExpiry)}"
for name in ["America/Chicago", "America/Santiago", "Europe/Dublin", "Australia/Lord_Howe"]:
    zone = zoneinfo.ZoneInfo(name)
    for expiry in times_around_changes(zone):
        ChosenExpiry.expiry = expiry
        run = send(sample, SUPPLIER_URL=chosen_url, TZ=name)
        assert run.returncode == 0, run
        text = stand_ins.inbox.get_nowait().get_content()
        assert f"expire on {expiry.astimezone(zone):%A, %B %-d, %Y at %-I:%M %p %Z}." in text, text
assert ChosenExpiry.expiry is not None

# A zone of the machine's keeps its own name, but the same name isn't trusted if TZ spells it out.
# Midnight is stated as the minute before.
for name, expiry, stated in [
    ("Europe/Paris", "2038-07-05T23:00:00+00:00", "Tuesday, July 6, 2038 at 1:00 AM CEST"),
    (":Europe/Paris", "2038-07-05T23:00:00+00:00", "Tuesday, July 6, 2038 at 1:00 AM CEST"),
    ("America/Chicago", "2038-01-12T00:00:00-06:00", "Monday, January 11, 2038 at 11:59 PM CST"),
    ("CET-1CEST,M3.5.0,M10.5.0/3", "2038-07-05T23:00:00+00:00", "Monday, July 5, 2038 at 11:00 PM UTC"),
]:
    ChosenExpiry.expiry = datetime.datetime.fromisoformat(expiry)
    run = send(sample, SUPPLIER_URL=chosen_url, TZ=name)
    assert run.returncode == 0 and f"expires on {stated}." in run.stdout, run
    assert f"expire on {stated}." in stand_ins.inbox.get_nowait().get_content()
