#!/usr/bin/env python3
# Sends quotes with the built program, $PROGRAM, over real sockets. Python's own parser reads each
# email, and its figures are compared with ones that are worked out here from the spec.
import math
import random
from fractions import Fraction

from harness import dollars, roofquote, run_tests, sample_job, take_email


def bundles_for(plane):
    multiplier = Fraction(round(math.hypot(12, plane["pitch"]) / 12 * 10_000), 10_000)
    features = sum(plane.get(feature, False) for feature in ["valleys", "hips", "dormers"])
    waste = Fraction([10, 15, 20, 20][features], 100)
    return math.ceil(Fraction(str(plane["plan_area"])) * multiplier * (1 + waste) / Fraction(100, 3))


def check_quote(job):
    run = roofquote("send", job)
    assert run.returncode == 0, run.stderr
    mail = take_email()
    [to] = mail["to"].addresses
    assert {"name": to.display_name, "email": to.addr_spec} == job["homeowner"], to
    assert mail["from"] == "Ridgeline Roofing <quotes@ridgeline.example>", mail["from"]
    assert mail["subject"] == f"Your roofing quote for {job['address']}", mail["subject"]

    bundles = sum(bundles_for(plane) for plane in job["planes"])
    rolls = math.ceil(Fraction(bundles, 3 * job["underlayment"]["squares_per_roll"]))
    labor = round(Fraction(bundles, 3) * Fraction("185.50"), 2)
    amounts = [bundles * Fraction("38.45"), rolls * Fraction("112.99"), labor]
    text = mail.get_content()
    assert f"(ARCH-SLATE): {bundles:,} bundle" in text and f"(SYN-10): {rolls:,} roll" in text, text

    # The amounts that the homeowner sees add up to the total that they see.
    shown = [line.split(" = ")[1] for line in text.splitlines() if " = " in line]
    assert shown == [dollars(amount) for amount in amounts], text
    assert f"Total: {dollars(sum(amounts))}" in text.splitlines(), text


def random_plane(rng):
    features = {feature: rng.random() < 0.4 for feature in ["valleys", "hips", "dormers"]}
    area = rng.randint(1, 500_000) / 100
    return {"name": "plane", "plan_area": area, "pitch": rng.randint(0, 24), **features}


def test_the_example_is_quoted_as_the_spec_says():
    check_quote(sample_job)


def test_random_roofs_of_up_to_100_000_planes_are_quoted_as_the_spec_says():
    rng = random.Random(1)
    homeowner = {"name": 'Lee, "Sam" <eve@else.example>', "email": "sam@home.example"}
    for size in [1, 2, 7, 100_000]:
        underlayment = {"sku": "SYN-10", "squares_per_roll": rng.choice([2, 4, 10])}
        planes = [random_plane(rng) for _ in range(size)]
        check_quote({**sample_job, "homeowner": homeowner, "underlayment": underlayment, "planes": planes})


def test_a_refused_hold_ends_with_1_and_the_suppliers_reason():
    run = roofquote("send", {**sample_job, "shingles": {"sku": "THATCH"}})
    assert run.returncode == 1 and "we don't stock that" in run.stderr, run


run_tests()
