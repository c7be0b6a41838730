#!/usr/bin/env python3
"""Asks the built server for reports on bills that each have a reason of their own, as they may,
since a reason is free text.

A request's CPU limit only stops one whose read ends just short of it, and which size that is
depends on the machine. So this asks for the summary at many sizes on the way to the largest.
"""
import json
import shutil

from service import attempt, get, get_bytes, on, post_bills, running_server


def check_figures(summary, bills, days):
    total, by_reason = summary["total"], summary["by_reason"]
    assert (total["episodes"], total["fees_cents"]) == (bills, 15 * days * bills)
    assert total["cents"] == {"failed": 1000 * bills, "recovered": 0, "lost": 1000 * bills, "open": 0}
    assert by_reason.keys() == {f"declined ref {number}" for number in range(bills)}
    assert all((totals["episodes"], totals["cents"]["lost"], totals["fees_cents"])
               == (1, 1000, 15 * days) for totals in by_reason.values())


def check_summaries_up_to(bills, days):
    step = bills // 20
    for first in range(0, bills, step):
        post_bills([attempt(f"b{number}", str(day), day, 1000, f"declined ref {number}")
                    for number in range(first, first + step) for day in range(days)])
        for _ in range(2):
            assert get_bytes("/reports/summary").count(b"declined ref") == first + step

    replies = {get_bytes("/reports/summary") for _ in range(5)}
    assert len(replies) == 1
    check_figures(json.loads(replies.pop()), bills, days)


def check_reports_on_retries(bills):
    """Each bill has had one retry, which was refused."""
    plan = get(f"/reports/stopping?min_retried=1&from={on(0)[:10]}")
    assert (len(plan["reasons"]), plan["gain_cents"]) == (bills, 15 * bills)
    for report in ["retries", "unprofitable-retries"]:
        assert len(get(f"/reports/{report}?prompted_hours=1&from={on(0)[:10]}")["rows"]) == bills


def main():
    with running_server():
        check_summaries_up_to(300_000, days=2)
        check_reports_on_retries(300_000)
    shutil.rmtree("data")
    with running_server():
        check_summaries_up_to(140_000, days=8)


main()
