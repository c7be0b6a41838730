#!/usr/bin/env python3
"""Runs the built server on many bills, on long ones, on a busy day, and on the largest batch.

Every figure is compared with totals that are kept while the bills are made up. BILLS sets how many
bills fail.
"""
import asyncio
import collections
import json
import os
import random
import re
import time

from service import BILLING, attempt, get, on, post, post_bills, running_server

BILLS = int(os.environ.get("BILLS", 50_000))
CHANCES = {"insufficient_funds": 0.3, "do_not_honor": 0.1, "stolen_card": 0}


def make_up_bills():
    dice = random.Random(1)
    events, cents = [], collections.Counter()
    tried, paid = collections.Counter(), collections.Counter()
    for index in range(BILLS):
        bill, day, price = f"bill-{index}", dice.randrange(365), dice.choice([799, 1299, 1799])
        reason = dice.choice(list(CHANCES))
        events.append(attempt(bill, "1", day, price, reason))
        cents["failed"] += price
        for number, delay in enumerate([1, 3, 5, 7], start=2):
            day += delay
            if dice.random() < 0.05:
                events.append({"type": "card_update", "customer": bill, "at": on(day - 0.5)})
                events.append(attempt(bill, str(number), day, price, None))
                cents["customer"] += price
                break
            works = dice.random() < CHANCES[reason]
            events.append(attempt(bill, str(number), day, price, None if works else reason))
            tried[reason, number] += 1
            if works:
                paid[reason, number] += 1
                cents["retry"] += price
                break
        else:
            cents["lost"] += price
    dice.shuffle(events)
    return events, cents, tried, paid


def check_reports(cents, tried, paid):
    total = get("/reports/summary")["total"]
    assert total["cents"] == {"failed": cents["failed"], "lost": cents["lost"], "open": 0,
                              "recovered": cents["retry"] + cents["customer"]}
    assert total["recovered_by_retry_cents"] == cents["retry"]

    rows = get("/reports/retries")["rows"]
    groups = {(row["group"]["reason"], row["group"]["attempt"]): row for row in rows}
    assert {group: (row["succeeded"], row["retries"]) for group, row in groups.items()} == {
        group: (paid[group], tried[group]) for group in tried}

    finest = get("/reports/retries?by=reason&by=attempt&by=delay&by=day_of_month")["rows"]
    assert sum(row["recovered_cents"] for row in finest) == cents["retry"]

    losses = get("/reports/unprofitable-retries")
    assert losses["net_cents"] == -15 * sum(tried["stolen_card", number] for number in range(2, 6))
    assert get("/episodes?outcome=open") == {"episodes": [], "next": None}
    assert len(get("/episodes?limit=200")["episodes"]) == 200


def check_stopping(cents, tried, paid):
    plan = get("/reports/stopping")
    assert [advice["reason"] for advice in plan["reasons"]] == sorted(CHANCES)
    assert sum(advice["options"][0]["forgone_cents"] for advice in plan["reasons"]) == cents["retry"]
    for advice in plan["reasons"]:
        assert [option["stop_after"] for option in advice["options"]] == [1, 2, 3, 4, 5]
        for option in advice["options"]:
            above = [(advice["reason"], number) for number in range(option["stop_after"] + 1, 6)]
            assert option["retries_dropped"] == sum(tried[group] for group in above)
            assert option["payments_forgone"] == sum(paid[group] for group in above)

    assert [advice["best"] for advice in plan["reasons"]] == [5, 5, 1]
    assert plan["gain_cents"] == 15 * sum(tried["stolen_card", number] for number in range(2, 6))


def check_long_bills():
    """Asks where to stop with nearly as many `never_after` reasons as a request can hold."""
    bills, most = 200, 1_000_000_000
    reasons = ["long"] * 599 + ["lost"] + ["long"] * 399 + [None]
    for index in range(bills):
        assert post([attempt(f"long-{index}", str(day), day, most, reason, most)
                     for day, reason in enumerate(reasons)])[0] == 200

    assert len(get("/reports/retries?reason=long")["rows"]) == 999
    never_after = "".join(f"&never_after={name}" for name in [*range(1800), "lost"])
    [advice] = get(f"/reports/stopping?reason=long&subscriber_cents={most}{never_after}")["reasons"]
    dropped = [bills * max(1000 - stop_after, 400) for stop_after in range(1, 1001)]
    assert [option["retries_dropped"] for option in advice["options"]] == dropped
    assert (advice["best"], advice["gain_cents"]) == (1, bills * (999 - 2) * most)


def check_prompted_payments():
    """Has customers pay 1 to 800 hours after a retry, and one pay after 997 tries of their own."""
    bills, own = BILLS // 5, {"by": "customer"}
    waits = [index % 800 + 1 for index in range(bills)]
    post_bills([event for index, hours in enumerate(waits) for event in [
        attempt(f"prompted-{index}", "1", -1, 799, "prompted"),
        attempt(f"prompted-{index}", "2", 0, 799, "prompted"),
        attempt(f"prompted-{index}", "3", hours / 24, 799, None, 40) | own]])
    assert post([attempt("persistent", str(day), day, 799, "prompted") for day in [-1, 0]] + [
        attempt("persistent", f"own-{number}", number / 998, 799, reason, 40) | own
        for number, reason in enumerate(["prompted"] * 997 + [None], start=1)])[0] == 200

    for hours in [1, 24, 720]:
        query = f"reason=prompted&prompted_hours={hours}"
        paid = sum(wait <= hours for wait in waits + [24])
        net = (799 - 40) * paid - 15 * (bills + 1)
        [row] = get(f"/reports/retries?{query}")["rows"]
        assert (row["retries"], row["succeeded"], row["net_cents"]) == (bills + 1, paid, net)
        assert get(f"/reports/unprofitable-retries?{query}")["net_cents"] == min(net, 0)
        [advice] = get(f"/reports/stopping?{query}")["reasons"]
        assert [option["gain_cents"] for option in advice["options"]] == [-net, 0]


def check_largest_bill():
    """Fills a bill in one batch, with the longest names and the largest amounts."""
    bill, most = "b" * 100, 1_000_000_000
    names = [f"{number:0100}" for number in range(1001)]
    events = [attempt(bill, name, day, most, "r" * 100, most) for day, name in enumerate(names)]
    assert post(events)[0] == 400
    assert post(events[:1000]) == (200, {"added": 1000, "repeated": 0})
    assert post(events[1000:])[1]["error"] == "bill_full"
    assert len(get(f"/episodes/{bill}")["attempts"]) == 1000
    assert get("/reports/unprofitable-retries?reason=" + "r" * 100)["net_cents"] == -999 * most


def check_reversed_bill():
    events = [attempt("reversed", "first", 0, 100, "fraud")]
    for day in range(1, 500):
        name = f"{day:0100}"
        events.append(attempt("reversed", name, day, 100, None))
        events.append({"type": "reversal", "id": name, "bill": "reversed", "payment": name,
                       "at": on(day), "amount_cents": 100, "fee_cents": 0})
    assert post(events) == (200, {"added": 999, "repeated": 0})
    assert get("/episodes/reversed")["outcome"] == "reversed"


def check_busy_day():
    """Posts each event by itself, under its own key, as a billing system's webhook would."""
    posts, senders = 101_000, 100
    statuses = collections.Counter()

    # urllib would take most of a minute over this many requests.
    async def send(numbers):
        reader, writer = await asyncio.open_connection("127.0.0.1", os.environ["PORT"])
        for number in numbers:
            body = json.dumps({"events": [attempt(f"busy-{number}", "1", 0, 799, "busy")]})
            writer.write((f"POST /events HTTP/1.1\r\nhost: 127.0.0.1\r\n"
                          f"authorization: Bearer {BILLING}\r\nidempotency-key: key-{number}\r\n"
                          f"content-type: application/json\r\ncontent-length: {len(body)}\r\n"
                          f"\r\n{body}").encode())
            head = await reader.readuntil(b"\r\n\r\n")
            await reader.readexactly(int(re.search(rb"content-length: (\d+)", head)[1]))
            statuses[int(head.split()[1])] += 1
        writer.close()

    async def send_all():
        await asyncio.gather(*(send(range(first, posts, senders)) for first in range(senders)))

    began = time.monotonic()
    asyncio.run(send_all())
    print(f"{time.monotonic() - began:6.2f} s  {posts} posts of one event")
    assert statuses == {200: posts}, statuses
    assert get("/reports/summary?reason=busy")["total"]["episodes"] == posts


def main():
    events, *expected = make_up_bills()
    with running_server():
        post_bills(events)
    with running_server():
        check_reports(*expected)
        check_stopping(*expected)
        check_prompted_payments()
        check_long_bills()
        check_largest_bill()
        check_reversed_bill()
        check_busy_day()


main()
