// Ways to read the server's replies, for the tests that call it.
import server/scenarios { Reply }

// Returns whether the request was refused with this error, for this field.
pub fn is_refused(reply: Reply, field: Str, status: Int = 400, error: Str = "bad_request") -> Bool {
  reply.status() == status and reply.text_at("error") == error and reply.text_at("field") == field
}

// Returns one field of each item in a list, such as the "bill" of each of a page's "episodes".
pub fn column(reply: Reply, list: Str, field: Str) -> List<Text> {
  List.filled_by(reply.int_at("{list}.size"), index => reply.text_at("{list}.{index}.{field}"))
}

pub fn bills_on(page: Reply) -> List<Text> { column(page, "episodes", "bill") }

// Returns a retry report's rows, each as one field of its group and then its figures.
pub fn rows(reply: Reply, field: Str = "attempt") -> List<(Int, Int, Int, Int, Int, Int)> {
  List.filled_by(reply.int_at("rows.size"), index => {
    row = "rows.{index}"
    (
      reply.int_at("{row}.group.{field}"),
      reply.int_at("{row}.retries"),
      reply.int_at("{row}.succeeded"),
      reply.int_at("{row}.recovered_cents"),
      reply.int_at("{row}.reversed_cents"),
      reply.int_at("{row}.fees_cents"),
    )
  })
}

// Returns one reason's options in a stopping report, each with its fields in README.md's order.
pub fn options(reply: Reply, index: Int = 0) -> List<(Int, Int, Int, Int, Int, Int)> {
  List.filled_by(reply.int_at("reasons.{index}.options.size"), number => {
    option = "reasons.{index}.options.{number}"
    (
      reply.int_at("{option}.stop_after"),
      reply.int_at("{option}.retries_dropped"),
      reply.int_at("{option}.payments_forgone"),
      reply.int_at("{option}.forgone_cents"),
      reply.int_at("{option}.fees_saved_cents"),
      reply.int_at("{option}.gain_cents"),
    )
  })
}

pub fn gains(reply: Reply) -> List<Int> { options(reply).map(option => option.5) }

// Returns each reason in a stopping report with its `best` and its gain, and then the reply's own
// gain.
pub fn verdict(reply: Reply) -> Text {
  reasons = List.filled_by(reply.int_at("reasons.size"), index => {
    at = "reasons.{index}"
    "{reply.text_at("{at}.reason")} {reply.json_at("{at}.best")} {reply.int_at("{at}.gain_cents")}; "
  })

  "{reasons.join("")}in all {reply.int_at("gain_cents")}"
}
