#!/usr/bin/env python3
# Previews and sends whole jobs with the built program, $PROGRAM, over real sockets. Each request and
# each line is compared with a plain model, which is written from the rules in exact fractions.
import datetime
import math
import random
from fractions import Fraction

from harness import dollars, read_example, roofquote, run_tests, stand_ins, start_supplier, take_email

requests = []
expiry = datetime.datetime.now(datetime.timezone.utc) + datetime.timedelta(days=1)


class Supplier(stand_ins.Supplier):
    """Grants the same hold each time, and lists its items backwards."""

    def reply(self, status, value):
        requests.append([(item["sku"], item["quantity"]) for item in value["items"]])
        hold = {**value, "expires_at": expiry.isoformat(), "items": value["items"][::-1]}
        super().reply(status, hold)


supplier_url = start_supplier(Supplier)
whole_job = read_example("whole_job.json")
marked_up_company = read_example("company_with_markup.json")


def exact(number):
    return Fraction(str(number))


def to_cent(amount):
    return Fraction(math.floor(amount * 100 + Fraction(1, 2)), 100)


def model(job, company):
    """Gives the request's items, the quote's lines, total, saving and cost, for the example's roof."""
    materials = [("Shingles", "ARCH-SLATE", 72, " bundles"), ("Underlayment", "SYN-10", 3, " rolls")]
    for item in job["accessories"]:
        count = item.get("quantity") or math.ceil(exact(item["feet"]) / exact(item["feet_per_unit"]))
        materials.append((item["name"], item["sku"], count, ""))

    asked, lines, cost, undiscounted = {}, [], 0, 0
    for name, sku, count, unit in materials:
        held = exact(stand_ins.PRICES[sku])
        full = to_cent(held * (1 + exact(company["markup_percent"]) / 100))
        price = max(held, to_cent(full * (1 - exact(job.get("discount_percent", 0)) / 100)))
        lines.append((f"{name} ({sku}): {count:,}{unit} at {dollars(price)} =", count * price))
        asked[sku] = asked.get(sku, 0) + count
        cost += count * held
        undiscounted += count * full
    saving = undiscounted - sum(amount for _, amount in lines)
    tax = to_cent(sum(amount for _, amount in lines) * exact(job["tax_percent"]) / 100)

    for charge in [{"name": "Labor", "per_square": company["labor_per_square"]}] + job["charges"]:
        if "amount" in charge:
            lines.append((f"{charge['name']}:", exact(charge["amount"])))
        else:
            rate = exact(charge["per_square"])
            lines.append((f"{charge['name']}: 24 squares at {dollars(rate)} =", 24 * rate))
    if tax:
        lines.append((f"Sales tax on materials ({job['tax_percent']:g}%):", tax))

    shown = "\n".join(f"{label} {dollars(amount)}" for label, amount in lines)
    total = sum(amount for _, amount in lines)
    return list(asked.items()), shown, dollars(total), saving, dollars(cost)


def check(job, company):
    asked, shown, total, saving, cost = model(job, company)
    requests.clear()

    preview = roofquote("preview", job, company, SUPPLIER_URL=supplier_url)
    assert preview.returncode == 0 and stand_ins.inbox.empty(), preview.stderr
    sent = roofquote("send", job, company, SUPPLIER_URL=supplier_url)
    assert sent.returncode == 0 and f"quote for {total} " in sent.stdout, sent.stderr
    assert requests == [asked, asked]

    text = take_email().get_content().replace("\r\n", "\n")
    saved = f"These prices include your discount, which saves you {dollars(saving)} on materials."
    expected = [shown, f"Total: {total}"] + ([saved] if saving else [])
    assert text.split("\n\n")[2:-3] == expected, text[:2000]
    assert ("We are" if company["markup_percent"] else "Our supplier is") + " holding" in text
    assert preview.stdout == f"{text}\nNot sent. The materials cost you {cost}.\n"
    return total, cost


rng = random.Random(1)


def hundredths(least, most):
    return rng.randint(least, most) / 100


def random_accessory(skus, names):
    measured = {"feet": hundredths(1, 50_000), "feet_per_unit": hundredths(1, 5000)}
    amount = rng.choice([measured, {"quantity": rng.randint(1, 2000)}])
    return {"name": rng.choice(names), "sku": rng.choice(skus), **amount}


def random_charge(names):
    return {"name": rng.choice(names), rng.choice(["amount", "per_square"]): hundredths(0, 99_999)}


def check_random(size, sku_count, names):
    skus = ["ARCH-SLATE", "SYN-10"] + [f"SKU-{n}" for n in range(sku_count)]
    stand_ins.PRICES.update({sku: hundredths(1, 20_000) for sku in skus})
    additions = {
        "accessories": [random_accessory(skus, names) for _ in range(size)],
        "charges": [random_charge(names) for _ in range(rng.randint(0, size))],
        "tax_percent": rng.choice([0, 50, 100, rng.randint(1, 100_000) / 1000]),
    }
    company = {**marked_up_company, "markup_percent": rng.choice([0, 10, 50, hundredths(1, 30_000)])}
    for discount in [0, rng.choice([5, 100, hundredths(1, 1000), hundredths(1, 10_000)])]:
        check({**whole_job, **additions, "discount_percent": discount}, company)


# This comes first, since the others change the supplier's prices.
def test_the_example_has_the_readmes_figures():
    assert check(whole_job, marked_up_company) == ("$10,587.82", "$3,514.87")
    assert check({**whole_job, "discount_percent": 10}, marked_up_company) == ("$10,131.55", "$3,514.87")


def test_random_jobs_agree_with_the_model():
    names = ["Ridge cap", "Tapajuntas de cañón", ".dot", "From =20 the yard ", "long " * 300]
    for size in range(40):
        check_random(size % 10, sku_count=4, names=names)


def test_a_job_with_100_000_accessories_agrees_with_the_model():
    check_random(100_000, sku_count=200_000, names=["Trim"])


run_tests()
