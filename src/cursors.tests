import server/scenarios { Reply, kill, start }
import ./bills { Id }
import ./client { get, save, with_server }
import ./replies { bills_on, is_refused }
import ./samples { daily, funds, paid }

test "a cursor keeps its form, so that one from an earlier release is still read" {
  cursor = Cursor { position: "123456789" }
  expect "{cursor}" == "123456789.cbf43926" and Cursor.read("123456789.cbf43926") == cursor
}

test "a cursor with no position is refused, though its checksum is right" {
  expect Cursor.read(".00000000") is none
}

fn with_three_bills(scenario: fn()) {
  with_server(() => {
    for bill in ["a", "b", "c"] { save(daily(bill, [funds])) }

    scenario()
  })
}

fn page_at(cursor: Str) -> Reply { get("/episodes?limit=2&cursor={cursor}") }

test "a page's `next` still works after a restart and after later posts" with scenarios {
  with_three_bills(() => {
    first = get("/episodes?limit=2")
    expect bills_on(first) == ["a", "b"] and page_at("").body == first.body

    next = first.text_at("next")
    expect bills_on(page_at(next)) == ["c"]
    kill()
    start([])
    expect bills_on(page_at(next)) == ["c"]

    // The bill that the cursor was made from now has no episode.
    save([paid("0", Moment.epoch(), "b")] + daily("d", ["fraud"]))
    expect get("/episodes/b").status() == 404
    expect bills_on(page_at(next)) == ["c", "d"]
  })
}

test "a `next` that an earlier release gave still leads to the same page" with scenarios {
  with_three_bills(() => {
    expect bills_on(page_at("FhMfyqIH6qEDoQGAYg.831cd42e")) == ["c"]
  })
}

test "a `next` works with other filters and another limit" with scenarios {
  with_server(() => {
    for bill in ["a", "c"] { save(daily(bill, ["expired_card"], customer: bill)) }
    for bill in ["b", "d"] { save(daily(bill, [funds], customer: bill)) }

    first = get("/episodes?limit=1")
    second = get("/episodes?reason=expired_card&limit=5&cursor={first.text_at("next")}")
    expect bills_on(first) == ["a"] and bills_on(second) == ["c"]
    expect second.json_at("next") == "null"
  })
}

test "a cursor that's made up, cut short or made longer is refused" with scenarios {
  with_three_bills(() => {
    next = page_at("").text_at("next")
    expect is_refused(page_at("nonsense"), "cursor") and is_refused(page_at("{next}x"), "cursor")
    for size in 1..next.size { expect is_refused(page_at(next[..size]), "cursor") }
    expect is_refused(page_at("&cursor="), "cursor")
      and is_refused(page_at("{next}&cursor={next}"), "cursor")
  })
}

type Bills = List<Id> where it.size <= 5
type Place = Int where 0 <= it <= 200

// What may happen to a cursor on its way back.
type Damage =
  | cut(Place)
  | dropped(Place)
  | added(Place, Text)
  | changed(Place, Char)
  | doubled
  | made_up(Text)

fn Damage.done_to(self, next: Str) -> Text {
  match self {
    :cut(at) => next[..at % next.size]
    :dropped(at) => "{next[..at % next.size]}{next[at % next.size + 1..]}"
    :added(at, text) => "{next[..min(at, next.size)]}{text}{next[min(at, next.size)..]}"
    :changed(at, char) => "{next[..at % next.size]}{char}{next[at % next.size + 1..]}"
    :doubled => next.repeat(2)
    :made_up(text) => text
  }
}

type Damages = List<Damage> where it.size <= 8

test "each `next` leads on to the next bill whatever its id, and any other cursor is refused" (
  others: Bills,
  damages: Damages,
) with scenarios {
  ids = Set.of(others + ["a", "b"]).keys().sorted()
  with_server(() => {
    for id in ids { save(daily(id, ["fraud"])) }

    var cursor = ""
    for index, id in ids {
      page = get("/episodes?limit=1&cursor={cursor}")
      expect bills_on(page) == [id]
      if index == ids.size - 1 {
        expect page.json_at("next") == "null"
        break
      }

      cursor = page.text_at("next")
      for damaged in damages.map(damage => damage.done_to(cursor)) {
        if damaged != cursor and not damaged.is_empty() {
          expect is_refused(page_at(damaged.percent_encode()), "cursor")
        }
      }
    }
  })
}
