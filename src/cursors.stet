// Where a page of a list begins. The store starts again from the first page if it can't read a
// position, so a position travels with a checksum, and one that's damaged never reaches the store.
import crc

// `position` is the `next` of one of the store's pages, and has no dot. It's empty for the start.
pub data Cursor { position: Text = "" }

pub Cursor is Shown {
  fn text(self) -> Text {
    if @position.is_empty() { "" } else { "{@position}.{crc.crc32(0, @position).hex(8)}" }
  }
}

pub Cursor is FromText {
  misfit = "must be a page's `next`, just as it was given"

  fn read(text: Str) -> Cursor? {
    cursor = Cursor { position: text.cut('.').0 }
    if "{cursor}" == text { cursor } else { none }
  }
}
