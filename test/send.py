#!/usr/bin/env python3
# Sends quotes with the built program, $PROGRAM, over real sockets. Python's own parser reads each
# email, and its figures are compared with ones that are worked out here from the spec.
import json
import math
import os
import pathlib
import random
import subprocess
import sys
from fractions import Fraction

example = pathlib.Path(__file__).resolve().parent.parent / "example"
sys.dont_write_bytecode = True
sys.path.insert(0, str(example))
import stand_ins

settings = {
    "SUPPLIER_URL": f"http://127.0.0.1:{stand_ins.start(stand_ins.Supplier)}",
    "SUPPLIER_TOKEN": "placeholder-token",
    "SMTP": f"127.0.0.1:{stand_ins.start(stand_ins.Relay)}",
    "SMTP_TLS": "off",
    "TZ": "UTC",
}
sample = json.loads((example / "job.json").read_text(encoding="utf-8"))


def send(job, **changes):
    """Runs send with these changes to the settings, where None leaves one unset."""
    pathlib.Path("job.json").write_text(json.dumps(job))
    command = [os.environ["PROGRAM"], "send", "job.json", "--company", example / "company.json"]
    env = {name: value for name, value in {**settings, **changes}.items() if value is not None}
    return subprocess.run(command, env=env, capture_output=True, text=True)


def bundles_for(plane):
    multiplier = Fraction(round(math.hypot(12, plane["pitch"]) / 12 * 10_000), 10_000)
    features = sum(plane.get(feature, False) for feature in ["valleys", "hips", "dormers"])
    waste = Fraction([10, 15, 20, 20][features], 100)
    return math.ceil(Fraction(str(plane["plan_area"])) * multiplier * (1 + waste) / Fraction(100, 3))


def check_quote(job):
    run = send(job)
    assert run.returncode == 0, run.stderr
    mail = stand_ins.inbox.get_nowait()
    assert mail["to"].addresses[0].display_name == job["homeowner"]["name"], mail["to"]
    assert mail["subject"] == f"Your roofing quote for {job['address']}", mail["subject"]

    bundles = sum(bundles_for(plane) for plane in job["planes"])
    cents = bundles * 3845 + math.ceil(Fraction(bundles, 30)) * 11299 + round(Fraction(bundles * 18550, 3))
    assert f"Total: ${cents // 100:,}.{cents % 100:02}" in mail.get_content(), mail.get_content()


def random_plane(rng):
    features = {feature: rng.random() < 0.4 for feature in ["valleys", "hips", "dormers"]}
    area = rng.randint(1, 500_000) / 100
    return {"name": "plane", "plan_area": area, "pitch": rng.randint(0, 24), **features}


check_quote(sample)

rng = random.Random(1)
for size in [1, 2, 7, 100_000]:
    homeowner = {"name": 'Lee, "Sam" <eve@else.example>', "email": "sam@home.example"}
    check_quote({**sample, "homeowner": homeowner, "planes": [random_plane(rng) for _ in range(size)]})

run = send({**sample, "shingles": {"sku": "THATCH"}})
assert run.returncode == 1 and "we don't stock that" in run.stderr, run

# The stand-in has no TLS, which is required unless it's turned off.
for tls in [None, "", "on"]:
    run = send(sample, SMTP_TLS=tls)
    assert run.returncode == 3 and "STARTTLS" in run.stderr, run
    assert stand_ins.inbox.empty()

# It can't be turned off for another machine, or with a login.
for changes in [{"SMTP": "relay.example:25"}, {"SMTP_LOGIN": "ann:placeholder@127.0.0.1"}]:
    run = send(sample, **changes)
    assert run.returncode == 2 and "without TLS" in run.stderr, run
