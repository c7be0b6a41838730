// Lists episodes on the real server, as the owner's worked examples do.
import server/scenarios { Reply, kill, start }
import ./client { get, post, with_server }
import ./samples { paid }
import ./stopping_cases { daily }

with scenarios

fn with_three_bills(scenario: fn()) {
  with_server(() => {
    for bill in ["a", "b", "c"] {
      expect post(daily(bill, ["insufficient_funds"])).status() == 200
    }

    scenario()
  })
}

fn page_at(cursor: Str) -> Reply { get("/episodes?limit=2&cursor={cursor}") }

fn bills_on(page: Reply) -> List<Text> {
  List.filled_by(page.int_at("episodes.size"), index => page.text_at("episodes.{index}.bill"))
}

fn is_refused(cursor: Str) -> Bool {
  reply = page_at(cursor)
  reply.status() == 400
    and reply.text_at("error") == "bad_request"
    and reply.text_at("field") == "cursor"
}

test "a page's `next` still works after a restart and after later posts" {
  with_three_bills(() => {
    first = get("/episodes?limit=2")
    expect bills_on(first) == ["a", "b"] and page_at("").body == first.body

    next = first.text_at("next")
    expect bills_on(page_at(next)) == ["c"]
    kill()
    start([])
    expect bills_on(page_at(next)) == ["c"]

    // The bill that the cursor was made from now has no episode.
    _ = post([paid("0", Moment.epoch(), "b", customer: "b")] + daily("d", ["fraud"]))
    expect get("/episodes/b").status() == 404
    expect bills_on(page_at(next)) == ["c", "d"]
  })
}

test "a cursor that's made up, cut short or made longer is refused" {
  with_three_bills(() => {
    next = page_at("").text_at("next")
    expect is_refused("nonsense") and is_refused("{next}x")
    for size in 1..next.size { expect is_refused(next[..size]) }
  })
}
