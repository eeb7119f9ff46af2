#!/usr/bin/env python3
"""Makes a price plan with the most assumptions, from a month of 25,000 checks and 300 dishes. Every
recipe and platter is as long as it may be, and each of 300 platters sells on every night. Then it
sets the longest new menu. It prints how long each step took."""
import random
from concurrent.futures import ThreadPoolExecutor
from datetime import date, timedelta

from harness import add, call, check, ok, server, timed

BILLION = 1_000_000_000
NIGHTS = [date(2026, 3, 1) + timedelta(n) for n in range(31)]
rng = random.Random(1)


def busy_month(dishes, cuts):
    for id in cuts:
        add("/yields", ingredient_id=id, day=NIGHTS[0], raw=10, usable=8)
        for day in NIGHTS[:30:3]:
            add("/purchases", ingredient_id=id, day=day, quantity=10, paid=rng.randint(50_000, 150_000))
    for id in dishes:
        ok("PUT", f"/dishes/{id}/prices/{NIGHTS[0]}", {"price": 30_000})
        uses = [dict(ingredient_id=cut, quantity=0.005) for cut in cuts]
        ok("PUT", f"/dishes/{id}/recipes/{NIGHTS[0]}", {"ingredients": uses})
    mixes = [[dict(dish_id=id, portions=0.25) for id in rng.sample(dishes, 30)] for _ in range(300)]
    platters = [add("/platters", name="mix", parts=parts) for parts in mixes]

    def numbered(n):
        lines = [dict(dish_id=id, quantity=1, unit_price=30_000) for id in rng.choices(dishes, k=4)]
        if n < 31 * 300:
            lines.append(dict(platter_id=platters[n // 31], quantity=1, unit_price=200_000))
        return check(str(n), NIGHTS[n % 31], lines)

    uploads = [{"checks": [numbered(n) for n in range(at, at + 500)]} for at in range(0, 25_000, 500)]
    with timed("the uploads"), ThreadPoolExecutor(2) as pool:
        assert all(receipt["added"] == 500 for receipt in pool.map(lambda body: ok("POST", "/checks", body), uploads))


with server():
    section = add("/sections", name="everything")
    dishes = [add("/dishes", section_id=section, name=f"dish {n}") for n in range(300)]
    ingredients = [add("/ingredients", name=f"cut {n}", unit="kg", is_cut=True) for n in range(500)]
    busy_month(dishes, ingredients[:100])

    assume = [dict(ingredient_id=id, percent=999.99) for id in ingredients]
    with timed("the plan"):
        plan = ok("POST", "/price-plan", dict(night="2026-04-30", assume=assume))
    assert sum(row["sold"] for row in plan["dishes"]) == 25_000 * 4
    assert [row["sold"] for row in plan["platters"]] == [31] * 300
    assert plan["totals"]["left_out"] == 0 and plan["stale"] == ingredients[:100]
    with timed("the report"):
        report = ok("GET", "/report?month=2026-03")
    assert report["stale"] == []

    dishes += [add("/dishes", section_id=section, name=f"extra {n}") for n in range(700)]
    menu = [dict(dish_id=id, price=BILLION) for id in dishes]
    assert call("POST", "/prices", dict(since="9999-12-31", prices=menu + menu[:1]))[1]["field"] == "prices"
    with timed("the longest new menu"):
        ok("POST", "/prices", dict(since="9999-12-31", prices=menu))
    assert [row["price"] for row in ok("POST", "/price-plan", dict(night="9999-12-31"))["dishes"]] == [BILLION] * 1_000
    assert ok("GET", "/report?month=2026-03") == report
