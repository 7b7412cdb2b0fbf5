// Each character is a row, and gives its bond as a digit. A space is a loose row with no words.
fn page_sizes(picture: Str, height: Size) -> List<Int> {
  rows = picture.bytes.map(symbol => match symbol.to_digit(10) {
    some(bond) => Row {
      words: Words { role: :spoken, text: "x", direction: :ltr },
      bond: Bond.all[Int(Bond.loose) + bond],
    }
    none => Row { words: none, bond: :loose }
  })

  paginate(rows, height).map(page => page.rows.size)
}

expect page_sizes("", 3) == []
expect page_sizes("0000000", 3) == [3, 3, 1]

test "a page ends at its weakest bond" {
  expect page_sizes("00333", 4) == [1, 4]
  expect page_sizes("021223", 4) == [2, 4]
}

test "bound rows are parted if there's more than a page of them" {
  expect page_sizes("033333", 4) == [4, 2]
}

test "space at the top of a page is dropped, and takes no room" {
  expect page_sizes("033 033", 3) == [3, 3]
}
