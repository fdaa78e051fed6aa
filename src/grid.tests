fn rows_after_resizing(rows: [Text], order: Order) -> List<Text>? {
  (try Grid.from_rows(rows)).resized(order).rows()
}

test "shrinking drops the entries that mention a lost element" {
  expect rows_after_resizing(["021", "1.0", "000"], 2) == ["0.", "1."]
}

test "growing adds empty cells" {
  expect rows_after_resizing(["01", "1."], 3) == ["01.", "1..", "..."]
}

test "an entry needs its row, its column and its value" {
  expect Grid.new(8).least_order() == 1
  rows: List<Text> = each(["...", "...", "0.."], ["..0", "...", "..."], ["2..", "...", "..."])
  expect Grid.from_rows(rows)?.resized(5).least_order() == 3
}

test "only a square table of its own elements is read" {
  expect Grid.from_rows([]) is none
  expect Grid.from_rows(["01", "1"]) is none
  expect Grid.from_rows(["01", "12"]) is none
  expect Grid.from_rows(["01", "é"]) is none
  expect Grid.from_rows(List.filled(9, ".........")) is none
}
