fn wrapped(line: Str, weight: Weight, room: Int) -> List<Text> {
  wrap(line, weight, room).map(run => run.text)
}

// A digit is 556 wide, and a space 278.
expect wrapped("11 \t 22 33", :regular, 2502) == ["11 22", "33"]
expect wrapped("11 22 33", :regular, 2501) == ["11", "22", "33"]

test "a word is only split if no row could hold it" {
  expect wrapped("1 2222 3", :regular, 2224) == ["1", "2222", "3"]
  expect wrapped("1 222222 3", :regular, 2224) == ["1 22", "2222", "3"]
  expect wrapped("主よ憐れみたまえ", :bold, 3300) == ["主よ憐", "れみた", "まえ"]
}

test "an accent stays with its letter, and a no-break space holds" {
  expect wrapped("e\u{301}e\u{301}", :regular, 600) == ["e\u{301}", "e\u{301}"]
  expect wrapped("1 2\u{a0}3", :regular, 1500) == ["1", "2\u{a0}3"]
}

test "letters that stack up into one character are split if they'd run off the page" {
  expect wrapped("ᄀᄀᄀᄀᄀ", :regular, 2200) == ["ᄀᄀ", "ᄀᄀ", "ᄀ"]
}

test "any text keeps its characters, and fits" (line: Text, weight: Weight, room: u16) {
  rows = wrapped(line, weight, room)
  expect rows.join("").replace(" ", "") == line.words().list().join("")
  expect rows.all(row => metrics.width(row, weight) <= room or row.char_count() == 1)
  if line.words().all(word => metrics.width(word, weight) <= room) {
    expect rows.join(" ") == line.words().list().join(" ")
  }
}
