#!/usr/bin/env python3
"""Runs an untidy restaurant for three months, and compares the server's reports and price plans
with a slow model that follows the rules in exact fractions and shares nothing with the server."""
import bisect
import math
import random
from collections import defaultdict
from concurrent.futures import ThreadPoolExecutor
from datetime import date, timedelta
from fractions import Fraction as F

from harness import add, hire, ok, server

rng = random.Random(2027)
DAYS = [date(2025, 11, 1) + timedelta(n) for n in range(92)]
LONG_AGO = date(2025, 1, 1)
cuts, purchases, yields, recipes, prices, section_of, platters = {}, [], [], [], [], {}, {}
absences, checks, second_looks = [], [], set()


def pesos(low, high):
    return F(rng.randint(low * 100, high * 100), 100)


def some_days(count):
    """A few days in no order, which nearly always include one before the first check."""
    return rng.choices(DAYS, k=count) + ([LONG_AGO] if rng.random() < 0.85 else [])


def stock_the_kitchen():
    for n in range(14):
        is_cut = n % 2 == 0
        id = add("/ingredients", name=f"ingredient {n}", unit="kg", is_cut=is_cut)
        cuts[id] = is_cut
        for day in some_days(15 if n else 0):
            quantity = F(rng.randint(5_000, 9_000), 1000)
            purchases.append(dict(ingredient_id=id, day=day, quantity=quantity, paid=pesos(20_000, 90_000)))
            add("/purchases", **purchases[-1])
        for day in some_days(12) if is_cut or n == 1 else []:
            yields.append(dict(ingredient_id=id, day=day, raw=10, usable=F(rng.randint(4_000, 10_000), 1000)))
            add("/yields", **yields[-1])


def write_the_menu():
    sections = [add("/sections", name=f"section {n}") for n in range(4)]
    for n in range(40):
        section = rng.choice(sections)
        id = add("/dishes", section_id=section, name=f"dish {n}")
        section_of[id] = section
        for day in dict.fromkeys(some_days(2)):
            prices.append(dict(dish=id, day=day, price=pesos(6_000, 25_000)))
            ok("PUT", f"/dishes/{id}/prices/{day}", {"price": prices[-1]["price"]})
        for day in dict.fromkeys(some_days(1)):
            uses = [dict(ingredient_id=i, quantity=F(rng.randint(1, 450), 1000)) for i in rng.sample(list(cuts), 2)]
            recipes.append(dict(dish=id, day=day, uses=uses))
            ok("PUT", f"/dishes/{id}/recipes/{day}", {"ingredients": uses})
        for first in rng.choices(DAYS, k=rng.randint(0, 3)):
            last = rng.choice([None, first, first, first + timedelta(9)])
            absences.append(dict(dish_id=id, first_night=first, last_night=last, shift=rng.choice([None, "lunch", "dinner"])))
            add("/absences", **absences[-1])
    for n in range(4):
        parts = [dict(dish_id=id, portions=F(rng.randint(1, 8), 4)) for id in sorted(rng.sample(list(section_of), 3))]
        platters[add("/platters", name=f"platter {n}", parts=parts)] = parts


def open_the_doors():
    appeal = {id: rng.choice([0.001, 1, 2, 5]) for id in section_of}
    for n in range(1_200):
        night, lines = rng.choice([day for day in DAYS if day.weekday() > 0]), []
        listed = [id for id in section_of if menu_price(id, night)]
        served = [id for id, parts in platters.items() if all(p["dish_id"] in listed for p in parts)]
        for _ in range(rng.randint(1, 5)):
            if served and rng.random() < 0.2:
                line = dict(platter_id=rng.choice(served), unit_price=pesos(20_000, 60_000))
            else:
                [id] = rng.choices(listed, [appeal[id] for id in listed])
                line = dict(dish_id=id, unit_price=menu_price(id, night))
            lines.append(dict(line, quantity=rng.randint(1, 3), discount=rng.choice([0, 0, 0, pesos(0, 900), line["unit_price"]])))
        gross = sum(map(charged, lines))
        discount = rng.choice([0, 0, 0, F(int(gross * 15), 100), gross if n % 9 == 0 else 0])
        shift = rng.choice(["lunch", "dinner", "dinner"])
        checks.append(dict(number=f"N{n}", night=night, shift=shift, lines=lines, discount=discount, total=gross - discount))

    # The last of each platter is on the house.
    gifts = [dict(platter_id=id, quantity=1, unit_price=0, discount=0) for id in served]
    checks.append(dict(number="gifts", night=DAYS[-1] + timedelta(1), shift="dinner", lines=gifts, discount=0, total=0))

    # Four cashiers upload at once, and each check is sent twice.
    tokens = [hire("cashier") for _ in range(4)]
    batches = [checks[at : at + 100] for at in range(0, len(checks), 50)] + [checks[:50]]
    with ThreadPoolExecutor(4) as pool:
        receipts = pool.map(lambda n: ok("POST", "/checks", {"checks": batches[n]}, tokens[n % 4]), range(len(batches)))
        assert sum(receipt["added"] for receipt in receipts) == len(checks)


def correct_the_numbers():
    """Gives each tenth check the number that the one before has given up. The tills then send their
    old copies again, with the lines shuffled. The model has no use for a number, so it's told
    nothing."""
    free = "spare"
    for check in checks[::10]:
        ok("PATCH", f"/checks/{check['number']}", {"number": free})
        free = check["number"]
    for batch in [checks[:600], checks[600:]]:
        again = [dict(check, lines=random.Random(check["number"]).sample(check["lines"], len(check["lines"]))) for check in batch]
        assert ok("POST", "/checks", {"checks": again})["already_stored"] == len(batch)


def correct_the_menu():
    """Replaces some prices, and moves others to an earlier day, now that the checks are in."""
    for entry in rng.sample(prices, len(prices) // 2):
        was, earlier = entry["day"], entry["day"] - timedelta(rng.choice([0, 20]))
        if not any(r["dish"] == entry["dish"] and r["day"] == earlier for r in prices):
            entry["day"] = earlier
        entry["price"] = pesos(6_000, 25_000)
        ok("PUT", f"/dishes/{entry['dish']}/prices/{entry['day']}", {"price": entry["price"]})
        if entry["day"] != was:
            ok("DELETE", f"/dishes/{entry['dish']}/prices/{was}")


# The model.


def charged(line):
    return line["quantity"] * line["unit_price"] - line["discount"]


def latest(records, key, id, night):
    past = [r for r in records if r[key] == id and r["day"] <= night]
    newest = max((r["day"] for r in past), default=None)
    return [r for r in past if r["day"] == newest]


def menu_price(dish, night):
    return next((r["price"] for r in latest(prices, "dish", dish, night)), None)


def round_up(amount):
    return F(math.ceil(amount * 100), 100)


def plate_cost(dish, night):
    costs = []
    for use in [use for recipe in latest(recipes, "dish", dish, night) for use in recipe["uses"]]:
        id = use["ingredient_id"]
        bought, cut = latest(purchases, "ingredient_id", id, night), latest(yields, "ingredient_id", id, night)
        if not bought or (cuts[id] and not cut):
            return None
        price = sum(r["paid"] for r in bought) / sum(r["quantity"] for r in bought)
        usable = sum(r["usable"] for r in cut) / sum(r["raw"] for r in cut) if cut else 1
        costs.append(round_up(use["quantity"] / usable * price))
    return sum(costs) if costs else None


def apportion(amount, weights):
    exact = [F(amount) * 100 * w / sum(weights) if amount else F(0) for w in weights]
    by_loss = sorted(range(len(exact)), key=lambda i: -(exact[i] % 1))
    lucky = by_loss[: int(sum(share % 1 for share in exact))]
    return [F(int(share) + (i in lucky), 100) for i, share in enumerate(exact)]


def sales_of(check):
    for line, share in zip(check["lines"], apportion(check["total"], list(map(charged, check["lines"])))):
        parts = platters[line["platter_id"]] if "platter_id" in line else [dict(dish_id=line["dish_id"], portions=1)]
        worth = [p["portions"] * menu_price(p["dish_id"], check["night"]) for p in parts]
        for part, revenue in zip(parts, apportion(share, worth)):
            yield part["dish_id"], (check["night"], check["shift"]), part["portions"] * line["quantity"], revenue


def is_available(dish, night, shift):
    return menu_price(dish, night) and not is_absent(dish, night, shift)


def is_absent(dish, night, shift):
    return any(
        a["dish_id"] == dish and a["first_night"] <= night <= (a["last_night"] or date.max) and a["shift"] in (None, shift)
        for a in absences
    )


def old_prices(dish, night):
    used = [use["ingredient_id"] for use in uses_of(dish, night)]
    return [id for id in used if any((night - r["day"]).days > 30 for r in latest(purchases, "ingredient_id", id, night))]


def share_of(dish, services, offered, sales):
    """Each service's share over an even share, averaged by how much the section sold in it."""
    ratios = []
    for service in services:
        rivals = {d for d in offered[service] if section_of[d] == section_of[dish]} | {dish}
        total = sum(n for d, s, n, _ in sales if s == service and d in rivals)
        if total:
            ratios.append((F(sum(n for d, s, n, _ in sales if s == service and d == dish)) / total / F(1, len(rivals)), total))
    return sum(r * w for r, w in ratios) / sum(w for _, w in ratios) if ratios else None


def expected(month):
    in_month = [check for check in checks if str(check["night"]).startswith(month)]
    sales = [sale for check in in_month for sale in sales_of(check)]
    offered = {s: [d for d in section_of if is_available(d, *s)] for s in {(c["night"], c["shift"]) for c in in_month}}
    rows = {}
    for dish, section in section_of.items():
        own = [sale for sale in sales if sale[0] == dish]
        services = [s for s in offered if dish in offered[s]]
        if not own and not services:
            continue

        popularity = share_of(dish, services, offered, sales)
        sold_out = list({s for _, s, _, _ in own if is_absent(dish, *s)})
        if sold_out and (popularity or 0) < F(7, 10):
            again = share_of(dish, services + sold_out, offered, sales)
            second_looks.add(again >= F(7, 10))
            if again >= F(7, 10):
                popularity, services = again, services + sold_out

        last = max(night for night, _ in services + [s for _, s, _, _ in own])
        plates = [plate_cost(dish, s[0]) for _, s, _, _ in own] + [plate_cost(dish, last)]
        cost = None if None in plates else round_up(sum(sale[2] * plate for sale, plate in zip(own, plates)))
        rows[dish] = dict(
            section=section, portions=sum(s[2] for s in own), revenue=sum(s[3] for s in own), cost=cost,
            services_available=len(services), share=popularity,
            popularity=popularity and F(int(popularity * 1000), 10),
            stale={id for night in {s[0] for _, s, _, _ in own} | {last} for id in old_prices(dish, night)},
            latest=dict(night=str(last), menu_price=menu_price(dish, last), plate_cost=plates[-1]),
        )

    for row in rows.values():
        peers = [r for r in rows.values() if r["section"] == row["section"] and r["cost"] is not None and r["portions"]]
        row["class"] = row["average"] = None
        if row["cost"] is not None and row["share"] is not None and peers:
            average = sum(r["revenue"] - r["cost"] for r in peers) / sum(r["portions"] for r in peers)
            row["average"] = average
            today = row["latest"]["menu_price"] - row["latest"]["plate_cost"]
            margin = (row["revenue"] - row["cost"]) / row["portions"] if row["portions"] else today
            earns = margin >= average and margin > 0 and today > 0
            if row["portions"]:
                earns = earns and row["revenue"] / row["portions"] > row["latest"]["plate_cost"]
            row["class"] = [["dog", "puzzle"], ["plowhorse", "star"]][row["share"] >= F(7, 10)][earns]
    return rows, sum(check["total"] for check in in_month)


def round_down(amount):
    return F(math.floor(amount * 100), 100)


def uses_of(dish, night):
    return [use for recipe in latest(recipes, "dish", dish, night) for use in recipe["uses"]]


def item_cost(parts, night, assumed):
    """Returns the cost and the gap, one of which is None."""
    total = 0
    for part in parts:
        uses = sorted(uses_of(part["dish_id"], night), key=lambda use: use["ingredient_id"])
        if not uses:
            return None, dict(reason="no_recipe", night=str(night))
        for use in uses:
            id = use["ingredient_id"]
            bought, cut = latest(purchases, "ingredient_id", id, night), latest(yields, "ingredient_id", id, night)
            guess = assumed.get(id, {})
            price = guess.get("unit_price") or (bought and sum(r["paid"] for r in bought) / sum(r["quantity"] for r in bought))
            if not price or (cuts[id] and not cut):
                return None, dict(reason="no_yield" if price else "no_price", night=str(night), ingredient_id=id)
            usable = sum(r["usable"] for r in cut) / sum(r["raw"] for r in cut) if cut else 1
            total += part["portions"] * round_up(use["quantity"] / usable * price * (1 + F(guess.get("percent", 0)) / 100))
    return round_up(total), None


def plan_row(parts, price, lines, floor, night, step, inflation, assumed):
    """Each of `lines` is a night, a quantity, a revenue and a list price."""
    sold, revenue = sum(n for _, n, _, _ in lines), sum(paid for _, _, paid, _ in lines)
    listed = sum(n * each for _, n, _, each in lines)
    share = min(revenue / listed, 1) if listed else 1
    past = {day: item_cost(parts, day, {}) for day in sorted({line[0] for line in lines})}
    past_gap = next((gap for _, gap in past.values() if gap), None)
    cost, gap = item_cost(parts, night, assumed)

    def margin(at):
        return None if gap else round_down(at * share) - cost

    row = dict(sold=sold, past_margin=None, price=price, cost=cost, margin=margin(price), target=None,
               suggested_price=None, suggested_margin=None, reason=None, gap=gap or past_gap)
    if sold and not past_gap:
        row["past_margin"] = round_down((revenue - sum(n * past[day][0] for day, n, _, _ in lines)) / sold)
    if row["gap"] or not sold:
        return dict(row, reason="uncosted" if row["gap"] else "not_sold")

    row["target"] = round_up(max(row["past_margin"], F(1, 100), floor) * (1 + F(inflation) / 100))
    if row["margin"] < row["target"]:
        steps = range(int(1_000_000_000 / step) + 1)
        lowest = bisect.bisect_left(steps, row["target"], key=lambda n: margin(n * step))
        if lowest == len(steps):
            return dict(row, reason="out_of_reach")
        price = lowest * step
    return dict(row, suggested_price=price, suggested_margin=margin(price))


def expected_plan(report, night, month, step, inflation, assume):
    assumed = {guess["ingredient_id"]: guess for guess in assume}
    terms, own, served = (night, step, inflation, assumed), defaultdict(list), set()
    for check in [check for check in checks if str(check["night"]).startswith(month)]:
        for line, paid in zip(check["lines"], apportion(check["total"], list(map(charged, check["lines"])))):
            each = menu_price(line["dish_id"], check["night"]) if "dish_id" in line else line["unit_price"]
            own[line.get("dish_id"), line.get("platter_id")].append((check["night"], line["quantity"], paid, each))

    plan = dict(night=str(night), month=month, dishes=[], platters=[])
    dropped = {a["dish_id"] for a in absences if a["first_night"] <= night and not a["last_night"] and not a["shift"]}
    for id in [id for id in section_of if menu_price(id, night) and id not in dropped]:
        is_repriced = id in report and report[id]["class"] == "plowhorse"
        floor = round_down(report[id]["average"] + F(1, 200)) if is_repriced else 0
        row = plan_row([dict(dish_id=id, portions=1)], menu_price(id, night), own[id, None], floor, *terms)
        plan["dishes"].append(dict(row, id=id, name=f"dish {id - 1}"))
        served.add(id)
    for id in [id for id in platters if own[None, id]]:
        rung_up = [(c["night"], line["unit_price"]) for c in checks for line in c["lines"] if line.get("platter_id") == id]
        _, price = max((sale for sale in rung_up if sale[1] > 0), default=(None, 0))
        plan["platters"].append(dict(plan_row(platters[id], price, own[None, id], 0, *terms), id=id, name=f"platter {id - 1}"))
        served |= {part["dish_id"] for part in platters[id]}

    rows = plan["dishes"] + plan["platters"]
    margins = dict(past="past_margin", now="margin", suggested="suggested_margin")
    plan["totals"] = {name: sum(r["sold"] * r[field] for r in rows if not r["reason"]) for name, field in margins.items()}
    plan["totals"]["left_out"] = sum(1 for row in rows if row["reason"])
    plan["stale"] = [
        id
        for id in sorted({use["ingredient_id"] for dish in served for use in uses_of(dish, night)})
        if "unit_price" not in assumed.get(id, {})
        and any((night - r["day"]).days > 30 for r in latest(purchases, "ingredient_id", id, night))
    ]
    return plan


def compare_plans(month, report):
    """Returns the reasons that it saw."""
    reasons = set()
    for night in rng.sample(DAYS, 6) + [LONG_AGO, date(2026, 2, 20), date(2099, 1, 1)]:
        guesses = [rng.choice([dict(percent=pesos(-99, 200)), dict(unit_price=pesos(1, 20_000))]) for _ in range(rng.randint(0, 8))]
        wanted = dict(
            night=night, month=month, step=rng.choice([F(1, 100), 100, pesos(1, 10_000)]), inflation=rng.choice([0, pesos(0, 50)]),
            assume=[dict(guess, ingredient_id=id) for guess, id in zip(guesses, rng.sample(list(cuts), 8))],
        )
        plan, model = ok("POST", "/price-plan", wanted), expected_plan(report, **wanted)
        for row, right in zip(plan["dishes"] + plan["platters"], model["dishes"] + model["platters"]):
            assert row == right, (wanted, row, right)
            reasons.add(row["reason"])
        assert plan == model, (wanted, plan, model)
    return reasons


def set_a_new_menu():
    day = date(2099, 1, 1)
    menu = [dict(dish_id=id, price=pesos(6_000, 25_000)) for id in rng.sample(list(section_of), 25)]
    prices.extend(dict(dish=entry["dish_id"], day=day, price=entry["price"]) for entry in menu)
    ok("POST", "/prices", dict(since=day, prices=menu))


with server():
    stock_the_kitchen()
    write_the_menu()
    open_the_doors()
    correct_the_numbers()
    correct_the_menu()
    set_a_new_menu()

# The first server was killed, so this also shows that what it answered for was saved.
with server():
    before, seen, reasons, warnings = {}, set(), set(), set()
    for month in ["2025-11", "2025-12", "2026-01"]:
        report, (rows, takings) = ok("GET", f"/report?month={month}"), expected(month)
        dishes = {d["id"]: dict(d, section=s["id"]) for s in report["sections"] for d in s["dishes"]}
        assert dishes.keys() == rows.keys()
        assert sum(dish["revenue"] for dish in dishes.values()) == takings
        for id, row in rows.items():
            for field in row.keys() - {"share", "average", "stale"}:
                assert dishes[id][field] == row[field], (month, field, dishes[id], row)

        assert report["stale"] == sorted(set().union(*(row["stale"] for row in rows.values())))
        warnings.add(tuple(report["stale"]))

        now = {id: row["class"] for id, row in rows.items()}
        changes = {id: (before[id], now[id]) for id in now.keys() & before.keys() if before[id] != now[id]}
        assert {c["dish_id"]: (c["from"], c["to"]) for c in report["changes"]} == changes
        before = now
        seen |= set(now.values())
        reasons |= compare_plans(month, rows)

    assert changes and seen == {"star", "plowhorse", "puzzle", "dog", None}, "the data is too tame"
    assert second_looks == {True, False} and len(warnings) > 1, "the data is too tame"
    assert reasons >= {None, "uncosted", "not_sold"}, "the data is too tame"
