#!/usr/bin/env python3
"""Sends the largest requests that the limits allow and the oddest values, and then reports on two
busy months of a very long menu, and corrects a price under 25,000 platters. It makes a price plan of
each, and prints how long each step took."""
import random
from concurrent.futures import ThreadPoolExecutor
from datetime import date, timedelta
from fractions import Fraction

from harness import add, call, check, ok, server, timed

BILLION = 1_000_000_000
DAYS = [date(2025, 12, 1) + timedelta(n) for n in range(62)]
NIGHT = "2025-06-01"  # of the largest checks
rng = random.Random(1)


def dishes_in(month):
    return [dish for section in ok("GET", f"/report?month={month}")["sections"] for dish in section["dishes"]]


def plan_for(what, **wanted):
    with timed(f"the plan for {what}"):
        return ok("POST", "/price-plan", wanted)


def dearest_plate(dishes, cuts):
    """Sets the highest prices and the longest recipe, which the next five steps use."""
    for id in dishes[:30]:
        ok("PUT", f"/dishes/{id}/prices/{NIGHT}", {"price": BILLION})
    for id in cuts[:100]:
        add("/purchases", ingredient_id=id, day=NIGHT, quantity=1_000, paid=BILLION)
        add("/yields", ingredient_id=id, day=NIGHT, raw=100_000, usable=100_000)
    for id, size in [(dishes[0], 100), (dishes[1], 1)]:
        uses = [dict(ingredient_id=cut, quantity=1_000) for cut in cuts[:size]]
        ok("PUT", f"/dishes/{id}/recipes/{NIGHT}", {"ingredients": uses})
    assert ok("GET", f"/dishes/{dishes[0]}/cost?night={NIGHT}")["cost"] == 100 * BILLION


def most_parts(dishes):
    """Returns the checks that it leaves stored."""
    platter = add("/platters", name="ñ" * 100, parts=[dict(dish_id=id, portions=100) for id in dishes[:30]])
    feast = [dict(platter_id=platter, quantity=999, unit_price=5_000)] * 200
    with timed("the largest check"):
        ok("POST", "/checks", {"checks": [check("x" * 64, NIGHT, feast)]})
    assert len(ok("GET", "/checks/" + "x" * 64)["parts"]) == 6_000

    feasts = [check(f"feast-{n}", NIGHT, feast) for n in range(3)] + [check("rest", NIGHT, feast[:66])]
    assert call("POST", "/checks", {"checks": feasts + [check("extra", NIGHT, feast[:1])]})[0] == 413
    with timed("the upload with the most parts"):
        ok("POST", "/checks", {"checks": feasts})
    with timed("renumbering the largest check"):
        ok("PATCH", "/checks/" + "x" * 64, {"number": "y" * 64})
    assert len(ok("GET", "/checks/" + "y" * 64)["parts"]) == 6_000
    with timed("deleting the largest check"):
        ok("DELETE", "/checks/" + "y" * 64)
    return feasts


def most_checks(dish):
    """Returns the checks that it leaves stored."""
    long = [check(f"long-{n}", NIGHT, [dict(dish_id=dish, quantity=1, unit_price=1)] * 20) for n in range(1_000)]
    pointed = [dict(each, lines=[dict(each["lines"][0], unit_price="1.000")] * 18) for each in long]
    with timed("refusing them with a thousands point in every line"):
        status, refusal = call("POST", "/checks", {"checks": pointed})
    assert (status, refusal["field"]) == (400, "checks[0].lines[0].unit_price")
    with timed("the upload with the most checks"):
        ok("POST", "/checks", {"checks": long})
    assert ok("POST", "/checks", {"checks": long})["already_stored"] == 1_000
    return long


def most_deleted_and_renumbered(long):
    """Leaves the checks stored as it found them."""
    for each in long:
        ok("DELETE", "/checks/" + each["number"])
    with timed("the upload with the most deleted checks"):
        assert ok("POST", "/checks", {"checks": long})["deleted"] == 1_000
    with timed("restoring them"):
        assert ok("POST", "/checks", {"checks": long, "restore": True})["added"] == 1_000
    with timed("sending them again"):
        assert ok("POST", "/checks", {"checks": long})["already_stored"] == 1_000
    with timed("renumbering each of them twice"):
        for each in long:
            ok("PATCH", f"/checks/{each['number']}", {"number": each["number"] + "a"})
            ok("PATCH", f"/checks/{each['number']}a", {"number": each["number"] + "b"})
    with timed("the upload with the most renumbered checks"):
        assert ok("POST", "/checks", {"checks": long})["already_stored"] == 1_000
    for each in long:
        ok("DELETE", f"/checks/{each['number']}b")
    with timed("restoring them by their first numbers"):
        assert ok("POST", "/checks", {"checks": long, "restore": True})["added"] == 1_000


def report_and_plan_of_largest(stored):
    listed = dishes_in("2025-06")
    assert [dish["gap"]["reason"] for dish in listed[:3]] == ["too_large", "too_large", "no_recipe"]
    assert sum(dish["revenue"] for dish in listed) == sum(c["total"] for c in stored)
    plan = plan_for("the largest checks", night=NIGHT, month="2025-06")
    assert [row["reason"] for row in plan["dishes"][:3] + plan["platters"]] == ["not_sold"] * 2 + ["uncosted"] * 2


def overflowing_totals(dearest, cuts):
    """The dearest plate is given away, and then its cuts cost next to nothing."""
    given = [dict(dish_id=dearest, quantity=999, unit_price=0)] * 199
    gifts = [check(f"gift-{n}", "2025-07-01", given + [dict(given[0], unit_price=1_000_000)]) for n in range(5)]
    ok("POST", "/checks", {"checks": gifts})
    cheap = [dict(ingredient_id=id, unit_price=0.01) for id in cuts[:100]]
    plan = plan_for("totals that overflow 64 bits", night="2025-08-01", assume=cheap, step=10_000, inflation=1_000)
    assert plan["dishes"][0]["suggested_price"] == 1_000_000_000 and plan["dishes"][0]["target"] == Fraction(11, 100)
    assert plan["totals"]["past"] == 999_000 * (5_000 - 100 * BILLION)


def reordered_lines(dish):
    lines = [dict(dish_id=dish, quantity=1, unit_price=n) for n in range(200)]
    first, again = ([check(f"turn-{n}", "2025-07-02", order) for n in range(100)] for order in [lines, lines[::-1]])
    ok("POST", "/checks", {"checks": first})
    for each in first:
        ok("PATCH", f"/checks/{each['number']}", {"number": each["number"] + "a"})
    with timed("sending the longest checks again, renumbered and backward"):
        assert ok("POST", "/checks", {"checks": again})["already_stored"] == 100
    for each in first:
        ok("DELETE", f"/checks/{each['number']}a")
    with timed("and once they're deleted"):
        assert ok("POST", "/checks", {"checks": again})["deleted"] == 100
    with timed("and restoring them"):
        assert ok("POST", "/checks", {"checks": again, "restore": True})["added"] == 100


def odd_values(dish, cut):
    one = [dict(dish_id=dish, quantity=1, unit_price=1)]
    for method, path, body, status in [
        ("POST", "/sections", {"name": "a\0b"}, 400),
        ("GET", "/checks/a%00b", None, 400),
        ("PATCH", "/checks/a%00b", {"number": "a"}, 400),
        ("PATCH", "/checks/feast-0", {"number": "a\0b"}, 400),
        ("PATCH", "/checks/feast-0", None, 400),
        ("GET", "/report?month=0000-01", None, 400),
        ("GET", "/report?month=0001-01", None, 400),
        ("GET", f"/dishes/{dish}/cost?night=0000-01-01", None, 400),
        ("GET", f"/dishes/{dish}/cost?night=9999-12-31", None, 200),
        ("GET", f"/dishes/{2**63 - 1}/cost", None, 404),
        ("POST", "/purchases", dict(ingredient_id=cut, day="0000-01-01", quantity=1, paid=1), 400),
        ("POST", "/purchases", dict(ingredient_id=cut, day="2025-01-01", quantity=1, paid=BILLION + 1), 400),
        ("POST", "/checks", {"checks": [check("old", "0000-01-01", one)]}, 400),
        ("POST", "/checks", {"checks": []}, 400),
    ]:
        reply = call(method, path, body)
        assert reply[0] == status, (method, path, reply)


def busy_months(dishes, cuts):
    for id in dishes:
        ok("PUT", f"/dishes/{id}/prices/{DAYS[0]}", {"price": 30_000})
        uses = [dict(ingredient_id=cut, quantity=0.05) for cut in rng.sample(cuts, 12)]
        ok("PUT", f"/dishes/{id}/recipes/{DAYS[0]}", {"ingredients": uses})
    with timed("a purchase of everything every other day"):
        for id in cuts:
            add("/yields", ingredient_id=id, day=DAYS[0], raw=10, usable=8)
            for day in DAYS[::2]:
                add("/purchases", ingredient_id=id, day=day, quantity=10, paid=rng.randint(50_000, 150_000))

    def order():
        return [dict(dish_id=id, quantity=1, unit_price=30_000) for id in rng.choices(dishes, k=6)]

    uploads = [
        {"checks": [check(f"{day}-{shift}-{n}", day, order(), shift) for n in range(200)]}
        for day in DAYS
        for shift in ["lunch", "dinner"]
    ]
    with timed("400 checks a day for two months, from four tills at once"), ThreadPoolExecutor(4) as pool:
        assert all(receipt["added"] == 200 for receipt in pool.map(lambda body: ok("POST", "/checks", body), uploads))
    with timed("the report"):
        listed = dishes_in("2026-01")
    assert all(dish["class"] for dish in listed)
    assert sum(dish["revenue"] for dish in listed) == 31 * 400 * 6 * 30_000
    plan = plan_for("that month", night="2026-02-01")
    assert sum(row["sold"] for row in plan["dishes"]) == 31 * 400 * 6 and plan["totals"]["left_out"] == 0


def corrected_price(dishes):
    flank, ribs, sausage = dishes
    nights = [date(2025, 8, 1) + timedelta(n) for n in range(25)]
    for id, price in zip(dishes, [200_000, 30_000, 5_000]):
        ok("PUT", f"/dishes/{id}/prices/{nights[0]}", {"price": price})
    platter = add("/platters", name="for two", parts=[dict(dish_id=id, portions=1) for id in [flank, ribs]])

    def upload(night):
        side = dict(dish_id=sausage, quantity=1, unit_price=5_000)
        orders = [[dict(platter_id=platter, quantity=1, unit_price=40_000 + 5 * n), side] for n in range(1_000)]
        return ok("POST", "/checks", {"checks": [check(f"{night}-{n}", night, lines) for n, lines in enumerate(orders)]})

    def revenues():
        with timed("the report on 25,000 platters"):
            return [dish["revenue"] for dish in dishes_in("2025-08") if dish["id"] in dishes]

    with ThreadPoolExecutor(2) as pool:
        uploads = [pool.submit(upload, night) for night in nights]
        uploads[20].result()
        with timed("correcting a price while its platters are uploaded"):
            ok("PUT", f"/dishes/{flank}/prices/{nights[0]}", {"price": 20_000})
        with timed("setting a new menu while they're uploaded"):
            ok("POST", "/prices", dict(since="2099-01-01", prices=[dict(dish_id=id, price=1) for id in dishes]))
        assert all(each.result()["added"] == 1_000 for each in uploads)
    fifth = 25 * sum(8_000 + n for n in range(1_000))
    assert revenues() == [2 * fifth, 3 * fifth, 25_000 * 5_000]

    ok("PUT", f"/dishes/{flank}/prices/{nights[0]}", {"price": 120_000})
    with timed("refusing to delete that price"):
        assert call("DELETE", f"/dishes/{flank}/prices/{nights[0]}")[0] == 409
    assert revenues() == [4 * fifth, fifth, 25_000 * 5_000]
    [row] = plan_for("25,000 platters", night="2025-09-01")["platters"]
    assert (row["sold"], row["price"]) == (25_000, 44_995)
    ok("POST", "/checks", {"checks": [check("gift", "2026-02-01", [dict(platter_id=platter, quantity=1, unit_price=0)])]})
    [row] = plan_for("a platter that was given away long after those", night="2026-03-01")["platters"]
    assert (row["sold"], row["price"]) == (1, 44_995)


with server():
    sections = [add("/sections", name=f"section {n}") for n in range(3)]
    dishes = [add("/dishes", section_id=sections[n // 100], name=f"dish {n}") for n in range(300)]
    cuts = [add("/ingredients", name=f"cut {n}", unit="kg", is_cut=True) for n in range(100)]
    dearest_plate(dishes, cuts)
    feasts = most_parts(dishes)
    long = most_checks(dishes[2])
    most_deleted_and_renumbered(long)
    report_and_plan_of_largest(feasts + long)
    overflowing_totals(dishes[0], cuts)
    reordered_lines(dishes[2])
    odd_values(dishes[0], cuts[0])
    busy_months(dishes, cuts)
    corrected_price(dishes[-3:])
