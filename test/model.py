#!/usr/bin/env python3
"""Runs an untidy restaurant for three months, and compares the server's reports with a slow model
that follows the rules in exact fractions and shares nothing with the server."""
import math
import random
from concurrent.futures import ThreadPoolExecutor
from datetime import date, timedelta
from fractions import Fraction as F

from harness import add, hire, ok, server

rng = random.Random(2027)
DAYS = [date(2025, 11, 1) + timedelta(n) for n in range(92)]
LONG_AGO = date(2025, 1, 1)
cuts, purchases, yields, recipes, prices, section_of, platters = {}, [], [], [], [], {}, {}
absences, checks = [], []


def pesos(low, high):
    return F(rng.randint(low * 100, high * 100), 100)


def some_days(count):
    """A few days in no order, which nearly always include one before the first check."""
    return rng.choices(DAYS, k=count) + ([LONG_AGO] if rng.random() < 0.85 else [])


def stock_the_kitchen():
    for n in range(14):
        is_cut = n % 2 == 0
        id = add("/ingredients", name=f"ingredient {n}", unit="kg", is_cut=is_cut)
        cuts[id] = is_cut
        for day in some_days(15 if n else 0):
            quantity = F(rng.randint(5_000, 9_000), 1000)
            purchases.append(dict(ingredient_id=id, day=day, quantity=quantity, paid=pesos(20_000, 90_000)))
            add("/purchases", **purchases[-1])
        for day in some_days(12) if is_cut or n == 1 else []:
            yields.append(dict(ingredient_id=id, day=day, raw=10, usable=F(rng.randint(4_000, 10_000), 1000)))
            add("/yields", **yields[-1])


def write_the_menu():
    sections = [add("/sections", name=f"section {n}") for n in range(4)]
    for n in range(40):
        section = rng.choice(sections)
        id = add("/dishes", section_id=section, name=f"dish {n}")
        section_of[id] = section
        for day in dict.fromkeys(some_days(2)):
            prices.append(dict(dish=id, day=day, price=pesos(6_000, 25_000)))
            ok("PUT", f"/dishes/{id}/prices/{day}", {"price": prices[-1]["price"]})
        for day in dict.fromkeys(some_days(1)):
            uses = [dict(ingredient_id=i, quantity=F(rng.randint(1, 450), 1000)) for i in rng.sample(list(cuts), 2)]
            recipes.append(dict(dish=id, day=day, uses=uses))
            ok("PUT", f"/dishes/{id}/recipes/{day}", {"ingredients": uses})
        for first in rng.choices(DAYS, k=rng.randint(0, 3)):
            last = rng.choice([None, first, first, first + timedelta(9)])
            absences.append(dict(dish_id=id, first_night=first, last_night=last, shift=rng.choice([None, "lunch", "dinner"])))
            add("/absences", **absences[-1])
    for n in range(4):
        parts = [dict(dish_id=id, portions=F(rng.randint(1, 8), 4)) for id in sorted(rng.sample(list(section_of), 3))]
        platters[add("/platters", name=f"platter {n}", parts=parts)] = parts


def open_the_doors():
    appeal = {id: rng.choice([0.001, 1, 2, 5]) for id in section_of}
    for n in range(1_200):
        night, lines = rng.choice([day for day in DAYS if day.weekday() > 0]), []
        listed = [id for id in section_of if menu_price(id, night)]
        served = [id for id, parts in platters.items() if all(p["dish_id"] in listed for p in parts)]
        for _ in range(rng.randint(1, 5)):
            if served and rng.random() < 0.2:
                line = dict(platter_id=rng.choice(served), unit_price=pesos(20_000, 60_000))
            else:
                [id] = rng.choices(listed, [appeal[id] for id in listed])
                line = dict(dish_id=id, unit_price=menu_price(id, night))
            lines.append(dict(line, quantity=rng.randint(1, 3), discount=rng.choice([0, 0, 0, pesos(0, 900), line["unit_price"]])))
        gross = sum(map(charged, lines))
        discount = rng.choice([0, 0, 0, F(int(gross * 15), 100), gross if n % 9 == 0 else 0])
        shift = rng.choice(["lunch", "dinner", "dinner"])
        checks.append(dict(number=f"N{n}", night=night, shift=shift, lines=lines, discount=discount, total=gross - discount))

    # Four cashiers upload at once, and each check is sent twice.
    tokens = [hire("cashier") for _ in range(4)]
    batches = [checks[at : at + 100] for at in range(0, len(checks), 50)] + [checks[:50]]
    with ThreadPoolExecutor(4) as pool:
        receipts = pool.map(lambda n: ok("POST", "/checks", {"checks": batches[n]}, tokens[n % 4]), range(len(batches)))
        assert sum(receipt["added"] for receipt in receipts) == len(checks)


def correct_the_menu():
    """Replaces some prices, and moves others to an earlier day, now that the checks are in."""
    for entry in rng.sample(prices, len(prices) // 2):
        was, earlier = entry["day"], entry["day"] - timedelta(rng.choice([0, 20]))
        if not any(r["dish"] == entry["dish"] and r["day"] == earlier for r in prices):
            entry["day"] = earlier
        entry["price"] = pesos(6_000, 25_000)
        ok("PUT", f"/dishes/{entry['dish']}/prices/{entry['day']}", {"price": entry["price"]})
        if entry["day"] != was:
            ok("DELETE", f"/dishes/{entry['dish']}/prices/{was}")


# The model.


def charged(line):
    return line["quantity"] * line["unit_price"] - line["discount"]


def latest(records, key, id, night):
    past = [r for r in records if r[key] == id and r["day"] <= night]
    newest = max((r["day"] for r in past), default=None)
    return [r for r in past if r["day"] == newest]


def menu_price(dish, night):
    return next((r["price"] for r in latest(prices, "dish", dish, night)), None)


def round_up(amount):
    return F(math.ceil(amount * 100), 100)


def plate_cost(dish, night):
    costs = []
    for use in [use for recipe in latest(recipes, "dish", dish, night) for use in recipe["uses"]]:
        id = use["ingredient_id"]
        bought, cut = latest(purchases, "ingredient_id", id, night), latest(yields, "ingredient_id", id, night)
        if not bought or (cuts[id] and not cut):
            return None
        price = sum(r["paid"] for r in bought) / sum(r["quantity"] for r in bought)
        usable = sum(r["usable"] for r in cut) / sum(r["raw"] for r in cut) if cut else 1
        costs.append(round_up(use["quantity"] / usable * price))
    return sum(costs) if costs else None


def apportion(amount, weights):
    exact = [F(amount) * 100 * w / sum(weights) if amount else F(0) for w in weights]
    by_loss = sorted(range(len(exact)), key=lambda i: -(exact[i] % 1))
    lucky = by_loss[: int(sum(share % 1 for share in exact))]
    return [F(int(share) + (i in lucky), 100) for i, share in enumerate(exact)]


def sales_of(check):
    for line, share in zip(check["lines"], apportion(check["total"], list(map(charged, check["lines"])))):
        parts = platters[line["platter_id"]] if "platter_id" in line else [dict(dish_id=line["dish_id"], portions=1)]
        worth = [p["portions"] * menu_price(p["dish_id"], check["night"]) for p in parts]
        for part, revenue in zip(parts, apportion(share, worth)):
            yield part["dish_id"], (check["night"], check["shift"]), part["portions"] * line["quantity"], revenue


def is_available(dish, night, shift):
    return menu_price(dish, night) and not any(
        a["dish_id"] == dish and a["first_night"] <= night <= (a["last_night"] or date.max) and a["shift"] in (None, shift)
        for a in absences
    )


def expected(month):
    in_month = [check for check in checks if str(check["night"]).startswith(month)]
    sales = [sale for check in in_month for sale in sales_of(check)]
    offered = {s: [d for d in section_of if is_available(d, *s)] for s in {(c["night"], c["shift"]) for c in in_month}}
    rows = {}
    for dish, section in section_of.items():
        own = [sale for sale in sales if sale[0] == dish]
        services = [s for s in offered if dish in offered[s]]
        if not own and not services:
            continue

        # Each service's share over an even share, averaged by how much the section sold in it.
        ratios = []
        for service in services:
            rivals = [d for d in offered[service] if section_of[d] == section]
            total = sum(n for d, s, n, _ in sales if s == service and d in rivals)
            if total:
                ratios.append((F(sum(n for _, s, n, _ in own if s == service)) / total / F(1, len(rivals)), total))
        popularity = sum(r * w for r, w in ratios) / sum(w for _, w in ratios) if ratios else None

        last = max(night for night, _ in services + [s for _, s, _, _ in own])
        plates = [plate_cost(dish, s[0]) for _, s, _, _ in own] + [plate_cost(dish, last)]
        cost = None if None in plates else round_up(sum(sale[2] * plate for sale, plate in zip(own, plates)))
        rows[dish] = dict(
            section=section, portions=sum(s[2] for s in own), revenue=sum(s[3] for s in own), cost=cost,
            services_available=len(services), share=popularity,
            popularity=popularity and F(int(popularity * 1000), 10),
            latest=dict(night=str(last), menu_price=menu_price(dish, last), plate_cost=plates[-1]),
        )

    for row in rows.values():
        peers = [r for r in rows.values() if r["section"] == row["section"] and r["cost"] is not None and r["portions"]]
        row["class"] = None
        if row["cost"] is not None and row["share"] is not None and peers:
            average = sum(r["revenue"] - r["cost"] for r in peers) / sum(r["portions"] for r in peers)
            today = row["latest"]["menu_price"] - row["latest"]["plate_cost"]
            margin = (row["revenue"] - row["cost"]) / row["portions"] if row["portions"] else today
            earns = margin >= average and margin > 0 and today > 0
            if row["portions"]:
                earns = earns and row["revenue"] / row["portions"] > row["latest"]["plate_cost"]
            row["class"] = [["dog", "puzzle"], ["plowhorse", "star"]][row["share"] >= F(7, 10)][earns]
    return rows, sum(check["total"] for check in in_month)


with server():
    stock_the_kitchen()
    write_the_menu()
    open_the_doors()
    correct_the_menu()

# The first server was killed, so this also shows that what it answered for was saved.
with server():
    before, seen = {}, set()
    for month in ["2025-11", "2025-12", "2026-01"]:
        report, (rows, takings) = ok("GET", f"/report?month={month}"), expected(month)
        dishes = {d["id"]: dict(d, section=s["id"]) for s in report["sections"] for d in s["dishes"]}
        assert dishes.keys() == rows.keys()
        assert sum(dish["revenue"] for dish in dishes.values()) == takings
        for id, row in rows.items():
            for field in row.keys() - {"share"}:
                assert dishes[id][field] == row[field], (month, field, dishes[id], row)

        now = {id: row["class"] for id, row in rows.items()}
        changes = {id: (before[id], now[id]) for id in now.keys() & before.keys() if before[id] != now[id]}
        assert {c["dish_id"]: (c["from"], c["to"]) for c in report["changes"]} == changes
        before = now
        seen |= set(now.values())

    assert changes and seen == {"star", "plowhorse", "puzzle", "dog", None}, "the data is too tame"
