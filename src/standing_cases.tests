// Asks the real server about bills that are refused or paid again while a payment stands, as the
// owner's worked examples do.
import server/scenarios { kill, start }
import ./client { get, save, with_server }
import ./replies { column }
import ./samples { april, declined, march, may, paid, reversal }

with scenarios

fn total(field: Str, query: Str = "") -> Int {
  get("/reports/summary?{query}").int_at("total.{field}")
}

fn slot(index: Int) -> Text { get("/episodes/b1").json_at("attempts.{index}.slot") }

fn ending() -> (Text, Text) {
  reply = get("/episodes/b1")
  (reply.text_at("outcome"), reply.text_at("ended_at"))
}

test "a bill that's refused while it's paid fails only when it's refused after the chargeback" {
  restarts = each(false, true)
  with_server(() => {
    save([paid("1", march(1)), declined("2", march(2)), reversal("r1", april(30), "1")])
    expect get("/episodes/b1").status() == 404
    expect total("episodes") == 0 and total("fees_cents") == 0

    save([declined("3", april(30))])
    if restarts {
      kill()
      start([])
    }

    expect column(get("/episodes/b1"), "attempts", "id") == ["3"]
    expect get("/episodes/b1").text_at("failed_at") == "2026-04-30T06:00:00.000Z"
    expect ending() == ("lapsed", "2026-05-30T06:00:00.000Z")
    expect total("cents.lost") == 1000 and total("fees_cents") == 15
    expect total("episodes", "through=2026-03-31") == 0
    expect total("episodes", "from=2026-04-30") == 1
  })
}

test "a stray refusal after a paid retry is no retry, and doesn't turn a chargeback into a lapse" {
  with_server(() => {
    save([declined("1", march(1)), paid("2", march(2)), declined("3", march(3))])
    save([reversal("r1", april(30), "2")])
    expect column(get("/episodes/b1"), "attempts", "id") == ["1", "2"]
      and ending() == ("reversed", "2026-04-30T06:00:00.000Z")
    expect total("cents.lost") == 1000 and total("fees_cents") == 130
    retries = get("/reports/retries")
    expect retries.int_at("rows.size") == 1 and retries.int_at("rows.0.group.attempt") == 2

    save([paid("4", may(1))])
    expect slot(2) == `{"number":3,"delay_days":60}`
    expect ending().0 == "retry" and total("fees_cents") == 145
  })
}

test "a payment stands until the last of it is reversed, whatever order that's posted in" {
  var attempts = [
    declined("1", march(1)),
    paid("2", march(2)),
    declined("3", march(4)),
    declined("4", march(6)),
  ]
  var reversals = [reversal("r1", march(3), "2", 400), reversal("r2", march(5), "2", 600)]
  if each(false, true) {
    attempts.reverse()
    reversals.reverse()
  }

  with_server(() => {
    for event in attempts[..] + reversals { save([event]) }
    expect column(get("/episodes/b1"), "attempts", "id") == ["1", "2", "4"]
      and slot(2) == `{"number":3,"delay_days":4}`
    expect ending() == ("lapsed", "2026-04-05T06:00:00.000Z") and total("fees_cents") == 245
  })
}

test "a bill that's paid twice is reversed only when both payments have been taken back" {
  with_server(() => {
    save([declined("1", march(1)), paid("2", march(2)), paid("3", march(3), by: :customer)])
    save([reversal("r1", april(30), "2")])
    expect ending().0 == "own_payment" and total("cents.recovered") == 1000

    save([reversal("r2", march(4), "3")])
    expect ending() == ("reversed", "2026-04-30T06:00:00.000Z")
  })
}
