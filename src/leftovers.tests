import ./fixtures { service }

fn warned(order: Str, texts: Str = "") -> List<Text> { warnings(service(order, texts).paragraphs) }

test "page numbers, cues and texts that trail off are spotted" {
  line = each(
    "! Turn to page 12.",
    "# Creed (p.53)",
    "> Glory be, &c.",
    "Our Father, etc.",
    "(Refrain)",
    "! Repeat the antiphon.",
    "! Continue as above",
  )
  expect warned(line).size == 1
}

test "ordinary words aren't" {
  line = each("Refrain from anger.", "# Refrain", "Fetch the page", "Psalm 23", "The", "* * *")
  expect warned(line).is_empty()
}

test "a line that's printed twice is reported once" {
  expect warned("@use A\n@use A", "@text A\nSee p. 4")
    == ["texts:2: this may leave the reader to look something up: See p. 4"]
}
