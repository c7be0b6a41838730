test "a cursor keeps its form, so that one from an earlier release is still read" {
  cursor = Cursor { position: "123456789" }
  expect "{cursor}" == "123456789.cbf43926" and Cursor.read("123456789.cbf43926") == cursor
}

test "a cursor with no position is refused, though its checksum is right" {
  expect Cursor.read(".00000000") is none
}
