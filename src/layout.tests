import ./fixtures { service }
import ./paper { TypeSize }
import ./script { Role }

// This has room for six rows.
const six_rows = Format { paper: :letter, size: 60 }

// Takes an order with commas for its line ends, and shows each page's rows in the same way.
fn paged(order: Str) -> List<Text> {
  paragraphs = service(order.replace(",", "\n"), "@text R\nR").paragraphs
  lay_out(paragraphs, six_rows).map(page => {
    page.rows.map(row => row?.text else "").join(",").trim_chars(",")
  })
}

test "a prompt moves to the next page with its response" {
  expect paged("1,2,3,,p,p,> r") == ["1,2,3", "p,p,r"]
  expect paged("1,,p,p,p,> r,> r,> r") == ["1", "p,p,p,r,r,r"]
  expect paged("1,,p,! i,> r") == ["1", "p,,i,,r"]
  expect paged("1,2,,p,> r,,> s") == ["1,2", "p,r,,s"]
}

test "a refrain stays with its verse" {
  expect paged("@refrain R,1,2,,3,4,@end") == ["1,2,R", "3,4,R"]
  expect paged("@refrain R,> 1,,> 2,@end") == ["1,,R", "2,,R"]
}

test "if both don't fit, the end of the prompt goes with the response" {
  expect paged("1,2,3,4,5,6,> r") == ["1,2,3,4", "5,6,r"]
  expect paged("1,2,3,4,> r,> r,> r,> r") == ["1,2", "3,4,r,r,r,r"]
}

test "a heading or an instruction stays with what it introduces" {
  expect paged("1,2,3,4,# h,a") == ["1,2,3,4", "h,a"]
  expect paged("1,2,3,4,! i,a") == ["1,2,3,4", "i,,a"]
}

test "a paragraph is only split if it has to be, and never leaves one row alone" {
  expect paged("1,,a,b,c,d,e") == ["1", "a,b,c,d,e"]
  expect paged("1,2,3,4,5,6,7") == ["1,2,3,4,5", "6,7"]
}

test "the rest of a stanza's long line is indented, but prose isn't" {
  long = "word ".repeat(5)
  rows = lay_out(service("{long}\n\n{long}\nend").paragraphs, six_rows)[0].rows
  expect rows.filter_map(row => row?.is_run_over) == [false, false, false, true, false]
}

type Length = Int where 1 <= it <= 12

// Every word is its paragraph's number, so that the pages show where each paragraph went.
test "any service is printed whole, with each response beside its prompt if both fit" (
  shapes: List<(Role, Length)>,
  format: Format,
) {
  var order = ""
  for at, (role, length) in shapes {
    order.add("{role.mark else ""} {at} {at}\n".repeat(length) + "\n")
  }

  laid_out = lay_out(service(order).paragraphs, format)
  height = format.rows_per_page()
  var printed = List<Text>(), on_pages = Map<Text, Set<Int>>()
  for number, page in laid_out {
    expect page.rows.size <= height and page.rows[0] is not none
    for word in page.rows.filter_map(row => row?.text).join(" ").words() {
      printed.push(word)
      on_pages.get_or_insert(word, Set()).add(number)
    }
  }

  expect printed == order.words().filter(word => word[0].is_digit()).map(word => "{word}")
  for at in 1..shapes.size {
    ((above, prompt_rows), (below, response_rows)) = (shapes[at - 1], shapes[at])
    if above is :spoken and below is :response and prompt_rows + response_rows <= height {
      expect on_pages["{at - 1}"].union(on_pages["{at}"]).size == 1
    }
  }
}
