#!/usr/bin/env python3
# Previews and sends whole jobs with the built program, $PROGRAM, over real sockets. Each request and
# each line is compared with a plain model, which is written from NOTES.md in exact fractions.
import datetime
import json
import math
import os
import pathlib
import random
import subprocess
import sys
from fractions import Fraction

example = pathlib.Path(__file__).resolve().parent.parent / "example"
sys.dont_write_bytecode = True
sys.path.insert(0, str(example))
import stand_ins

requests = []
expiry = datetime.datetime.now(datetime.timezone.utc) + datetime.timedelta(days=1)


class Supplier(stand_ins.Supplier):
    """Grants the same hold each time, and lists its items backwards."""

    def reply(self, status, value):
        requests.append([(item["sku"], item["quantity"]) for item in value["items"]])
        hold = {**value, "expires_at": expiry.isoformat(), "items": value["items"][::-1]}
        super().reply(status, hold)


supplier = {
    "SUPPLIER_URL": f"http://127.0.0.1:{stand_ins.start(Supplier)}",
    "SUPPLIER_TOKEN": "placeholder-token",
}
relay = {"SMTP": f"127.0.0.1:{stand_ins.start(stand_ins.Relay)}", "SMTP_TLS": "off"}


def run(command, settings, stdout=subprocess.PIPE):
    args = [os.environ["PROGRAM"], command, "job.json", "--company", "company.json"]
    env = {**supplier, **settings}
    return subprocess.run(args, env=env, stdout=stdout, stderr=subprocess.PIPE, encoding="utf-8")


def exact(number):
    return Fraction(str(number))


def to_cent(amount):
    return Fraction(math.floor(amount * 100 + Fraction(1, 2)), 100)


def dollars(amount):
    whole, cents = divmod(int(amount * 100), 100)
    return f"${whole:,}.{cents:02}"


def model(job, company):
    """Gives the request's items, the quote's lines, total, saving and cost, for the example's roof."""
    materials = [("Shingles", "ARCH-SLATE", 72, " bundles"), ("Underlayment", "SYN-10", 3, " rolls")]
    for item in job["accessories"]:
        count = item.get("quantity") or math.ceil(exact(item["feet"]) / exact(item["feet_per_unit"]))
        materials.append((item["name"], item["sku"], count, ""))

    asked, lines, cost, undiscounted = {}, [], 0, 0
    for name, sku, count, unit in materials:
        held = exact(stand_ins.PRICES[sku])
        full = to_cent(held * (1 + exact(company["markup_percent"]) / 100))
        price = max(held, to_cent(full * (1 - exact(job.get("discount_percent", 0)) / 100)))
        lines.append((f"{name} ({sku}): {count:,}{unit} at {dollars(price)} =", count * price))
        asked[sku] = asked.get(sku, 0) + count
        cost += count * held
        undiscounted += count * full
    saving = undiscounted - sum(amount for _, amount in lines)
    tax = to_cent(sum(amount for _, amount in lines) * exact(job["tax_percent"]) / 100)

    for charge in [{"name": "Labor", "per_square": company["labor_per_square"]}] + job["charges"]:
        if "amount" in charge:
            lines.append((f"{charge['name']}:", exact(charge["amount"])))
        else:
            rate = exact(charge["per_square"])
            lines.append((f"{charge['name']}: 24 squares at {dollars(rate)} =", 24 * rate))
    if tax:
        lines.append((f"Sales tax on materials ({job['tax_percent']:g}%):", tax))

    shown = "\n".join(f"{label} {dollars(amount)}" for label, amount in lines)
    total = sum(amount for _, amount in lines)
    return list(asked.items()), shown, dollars(total), saving, dollars(cost)


def check(job, company):
    pathlib.Path("job.json").write_text(json.dumps(job))
    pathlib.Path("company.json").write_text(json.dumps(company))
    asked, shown, total, saving, cost = model(job, company)
    requests.clear()

    preview = run("preview", relay)
    assert preview.returncode == 0 and stand_ins.inbox.empty(), preview.stderr
    sent = run("send", relay)
    assert sent.returncode == 0 and f"quote for {total} " in sent.stdout, sent.stderr
    assert requests == [asked, asked]

    text = stand_ins.inbox.get_nowait().get_content().replace("\r\n", "\n")
    saved = f"These prices include your discount, which saves you {dollars(saving)} on materials."
    expected = [shown, f"Total: {total}"] + ([saved] if saving else [])
    assert text.split("\n\n")[2:-3] == expected, text[:2000]
    assert ("We are" if company["markup_percent"] else "Our supplier is") + " holding" in text
    assert preview.stdout == f"{text}\nNot sent. The materials cost you {cost}.\n"
    return total, cost


job = json.loads((example / "whole_job.json").read_text(encoding="utf-8"))
company = json.loads((example / "company_with_markup.json").read_text(encoding="utf-8"))
assert check(job, company) == ("$10,587.82", "$3,514.87")
assert check({**job, "discount_percent": 10}, company) == ("$10,131.55", "$3,514.87")

# The runtime reads SMTP too, for the program's limits, and mustn't stop a preview over it.
for smtp in [None, "", "log", "no relay", "a:b:c", "relay.example:99999", "ann:pw@relay.example:25"]:
    settings = {"SMTP_TLS": "maybe", "SMTP_LOGIN": "ann", **({} if smtp is None else {"SMTP": smtp})}
    preview = run("preview", settings)
    assert preview.returncode == 0 and preview.stderr == "", preview

# A preview that couldn't be shown hasn't worked.
if os.path.exists("/dev/full"):
    assert run("preview", {}, open("/dev/full", "w")).returncode == 101

rng = random.Random(1)
names = ["Ridge cap", "Tapajuntas de cañón", ".dot", "From =20 the yard ", "long " * 300]


def hundredths(least, most):
    return rng.randint(least, most) / 100


def random_accessory(skus):
    measured = {"feet": hundredths(1, 50_000), "feet_per_unit": hundredths(1, 5000)}
    amount = rng.choice([measured, {"quantity": rng.randint(1, 2000)}])
    return {"name": rng.choice(names), "sku": rng.choice(skus), **amount}


def random_charge():
    return {"name": rng.choice(names), rng.choice(["amount", "per_square"]): hundredths(0, 99_999)}


def check_random(size, sku_count):
    skus = ["ARCH-SLATE", "SYN-10"] + [f"SKU-{n}" for n in range(sku_count)]
    stand_ins.PRICES.update({sku: hundredths(1, 20_000) for sku in skus})
    additions = {
        "accessories": [random_accessory(skus) for _ in range(size)],
        "charges": [random_charge() for _ in range(rng.randint(0, size))],
        "tax_percent": rng.choice([0, 50, 100, rng.randint(1, 100_000) / 1000]),
    }
    markup = rng.choice([0, 10, 50, hundredths(1, 30_000)])
    for discount in [0, rng.choice([5, 100, hundredths(1, 1000), hundredths(1, 10_000)])]:
        check({**job, **additions, "discount_percent": discount}, {**company, "markup_percent": markup})


for size in range(40):
    check_random(size % 10, sku_count=4)

names = ["Trim"]
check_random(100_000, sku_count=200_000)
