import ./fixtures { service }
import ./paper { TypeSize }
import ./script { Role }

// This has room for six rows.
const six_rows = Format { paper: :letter, size: 60 }

// Takes an order with commas for its line ends, and shows each page's rows in the same way.
fn paged(order: Str, refrain: Str = "R") -> List<Text> {
  paragraphs = service(order.replace(",", "\n"), "@text R\n{refrain}").paragraphs
  lay_out(paragraphs, six_rows).map(page => {
    page.rows.map(row => row?.text else "").join(",").trim_chars(",")
  })
}

test "a prompt moves to the next page with its response" {
  expect paged("1,2,3,,p,p,> r") == ["1,2,3", "p,p,r"]
  expect paged("1,,p,p,p,> r,> r,> r") == ["1", "p,p,p,r,r,r"]
  expect paged("1,,p,! i,> r") == ["1", "p,,i,,r"]
  expect paged("1,2,,p,> r,,> s") == ["1,2", "p,r,,s"]
}

test "a refrain stays with its verse" {
  expect paged("@refrain R,1,2,,3,4,@end") == ["1,2,R", "3,4,R"]
  expect paged("@refrain R,> 1,,> 2,@end") == ["1,,R", "2,,R"]
  expect paged("p,> r,> r,@refrain R,> 1,> 2,@end") == ["p,r,r", "1,2,,R"]
  expect paged("p,> r,! i,@refrain R,> 1,@end") == ["p,r", "i,,1,,R"]
}

test "a refrain that has a prompt of its own stays with its verse where it can" {
  expect paged("1,2,3,,@refrain R,a,@end", "R\n> S") == ["1,2,3", "a,,R,S"]
  expect paged("1,2,3,,@refrain R,a,> b,@end", "R\n> S") == ["1,2,3", "a,b,,R,S"]
}

const one_verse = "@refrain R,> 1,> 2,> 3,@end"

test "a heading or an instruction gives way, so that a verse in bold stays with its refrain" {
  expect paged("p,> r,{each("# h", "! h")},{one_verse}", "R\nS") == ["p,r,,h", "1,2,3,,R,S"]
  expect paged("p,> r,# h,{one_verse}") == ["p,r", "h,1,2,3,,R"]
  expect paged("@refrain R,> a,# h,> 1,> 2,> 3,@end", "R\nS") == ["a,,R,S,,h", "1,2,3,,R,S"]
}

test "the nearest headings and instructions go with a verse, and the rest end the page before" {
  expect paged("p,> r,# h,! i,@refrain R,> 1,> 2,@end") == ["p,r,,h", "i,,1,2,,R"]
  expect paged("p,> r,! i,# h,@refrain R,> 1,@end") == ["p,r", "i,,h,1,,R"]
  expect paged("! i,! j,! k,! l,@refrain R,> 1,@end") == ["i,j,k,l", "1,,R"]
  expect paged("# g,# h,# i,! j,! k,! l,! m,! n,@refrain R,> 1,@end")
    == ["g,h,i,j,k,l", "m,n", "1,,R"]
}

test "a page that ends with an instruction keeps the space below it, if there's room" {
  order = "{"! i\n".repeat(each(5, 6))}@refrain R\n> 1\n@end"
  laid_out = lay_out(service(order, "@text R\nR").paragraphs, six_rows)
  expect laid_out.map(page => page.rows.size) == [6, 3]
}

test "a heading gives way to a refrain of any shape" {
  expect paged("# h,@refrain R,> 1,> 2,> 3,@end", "R\n> S") == ["h", "1,2,3,,R,S"]
  expect paged("# h,@refrain R,1,2,3,@end", "R\n> S") == ["h", "1,2,3,,R,S"]
  expect paged("# h,@refrain R,1,2,3,@end", "> R\nS") == ["h", "1,2,3,R,,S"]
  expect paged("# h,@refrain R,> 1,> 2,@end", "R\n\nS") == ["h", "1,2,,R,,S"]
  expect paged("# h,@refrain R,> 1,> 2,> 3,@end", "# R\nS\n! i") == ["h", "1,2,3,,R,S", "i"]
  expect paged("# h,p,@refrain R,> 1,> 2,@end", "R\n> S") == ["h", "p,1,2,,R,S"]
  expect paged("# h,@refrain R,{one_verse},@end", "R\nS") == ["h", "1,2,3,,R,S", "R,S"]
}

test "a heading stays with a verse that can't share a page with its refrain anyway" {
  expect paged("p,> r,# h,{one_verse}", "R\nS\n\nT") == ["p,r", "h,1,2,3", "R,S,,T"]
}

test "a verse only leaves its refrain to stay with a spoken prompt" {
  expect paged("p,{one_verse}", "R\nS") == ["p,1,2,3,,R", "S"]
  expect paged("p,! i,@refrain R,> 1,> 2,@end") == ["p,,i,,1,2", "R"]
  expect paged("p,! i,{one_verse}") == ["p,,i", "1,2,3,,R"]
}

test "a prompt at the end of a refrain stays with its response" {
  expect paged("@refrain R,> 1,> 2,@end,> a", "> R\nS") == ["1,2,,R", "S,a"]
  expect paged("@refrain R,> 1,@end,> a", "> R\nS\n# h") == ["1,,R", "S,,h,a"]
}

test "a paragraph that has to be split anyway starts where it falls" {
  expect paged("1,,a,b,c,d,e,f,g") == ["1,,a,b,c,d", "e,f,g"]
  expect paged("1,,a,b,c,d,e,f,> r") == ["1,,a,b,c,d", "e,f,r"]
}

test "if both don't fit, the end of the prompt goes with the response" {
  expect paged("1,2,3,4,5,6,> r") == ["1,2,3,4", "5,6,r"]
  expect paged("1,2,3,4,> r,> r,> r,> r") == ["1,2", "3,4,r,r,r,r"]
  expect paged("1,2,3,4,5,> r,> r,,> s,> s,> s") == ["1,2,3", "4,5,r,r", "s,s,s"]
  expect paged("1,2,3,4,5,! i,> r") == ["1,2,3", "4,5,,i,,r"]
  expect paged("# h,! i,1,2,3,> r,> r,> r,> r,> r,> r") == ["h,i,,1,2", "3,r,r,r,r", "r,r"]
}

test "a heading or an instruction stays with what it introduces" {
  expect paged("1,2,3,4,# h,a") == ["1,2,3,4", "h,a"]
  expect paged("1,2,3,4,! i,a") == ["1,2,3,4", "i,,a"]
}

test "a paragraph is only split if it has to be, and never leaves one row alone" {
  expect paged("1,,a,b,c,d,e") == ["1", "a,b,c,d,e"]
  expect paged("1,2,3,4,5,6,7") == ["1,2,3,4,5", "6,7"]
}

test "a page of two rows still keeps the end of a prompt with its response" {
  format = Format { paper: :letter, size: 72, foot_rows: 4 }
  laid_out = lay_out(service("# h\n1\n2\n3\n> r\n> s\n! i\n4\n> t").paragraphs, format)
  expect laid_out.map(page => page.rows.filter_map(row => row?.text).join(","))
    == ["h,1", "2", "3,r", "s", "i", "4,t"]
}

test "the rest of a stanza's long line is indented, but prose isn't" {
  long = "word ".repeat(5)
  rows = lay_out(service("{long}\n\n{long}\nend").paragraphs, six_rows)[0].rows
  expect rows.filter_map(row => row?.is_run_over) == [false, false, false, true, false]
}

fn rows_at(size: TypeSize, order: Str) -> List<Text> {
  lay_out(service(order).paragraphs, Format { paper: :letter, size })
    .flat_map(page => page.rows.filter_map(row => row?.text))
}

test "a word that fits the page isn't split for an indent, a dash or an odd space" {
  expect rows_at(72, "everlastingness of\nGod") == ["everlastingness", "of", "God"]
  expect rows_at(48, "O give thanks—everlasting—loving-kindness")
    == ["O give thanks—", "everlasting—loving-", "kindness"]
  expect rows_at(60, "The\u{a0}Lord\u{a0}is\u{a0}my\u{a0}shepherd")
    == ["The\u{a0}Lord\u{a0}is\u{a0}my\u{a0}", "shepherd"]
}

type Length = Int where 1 <= it <= 12

// Every word is its paragraph's number, so that the pages show where each paragraph went.
test "any service is printed whole, with each response beside its prompt if both fit" (
  shapes: List<(Role, Length)>,
  format: Format,
) {
  var order = ""
  for at, (role, length) in shapes {
    order.add("{role.mark else ""} {at} {at}\n".repeat(length) + "\n")
  }

  laid_out = lay_out(service(order).paragraphs, format)
  height = format.rows_per_page()
  var printed = List<Text>(), on_pages = Map<Text, Set<Int>>()
  for number, page in laid_out {
    expect page.rows.size <= height and page.rows[0] is not none
    for word in page.rows.filter_map(row => row?.text).join(" ").words() {
      printed.push(word)
      on_pages.get_or_insert(word, Set()).add(number)
    }
  }

  expect printed == order.words().filter(word => word[0].is_digit()).map(word => "{word}")
  for at in 1..shapes.size {
    ((above, prompt_rows), (below, response_rows)) = (shapes[at - 1], shapes[at])
    if above is :spoken and below is :response and prompt_rows + response_rows <= height {
      expect on_pages["{at - 1}"].union(on_pages["{at}"]).size == 1
    }
  }
}

type Short = Int where 1 <= it <= 5
type Reply = instruction(Short) | response(Short)

type Part =
  | heading
  | exchange(prompt: Length, replies: List<Reply>)
  | psalm(verses: List<Short>, is_in_bold: Bool, refrain: Short)

// The paragraphs that some parts should give, and the pairs that are a prompt and its response.
// `verses` has each verse, with the last paragraph of its refrain that's said.
type Plan {
  order: Text = "",
  texts: Text = "",
  paragraphs: List<(Role, Int)> = [],
  pairs: List<(Int, Int)> = [],
  verses: List<(Int, Int)> = [],
  in_refrains: Set<Int> = Set(),
}

fn typed(role: Role, length: Int) -> Text { "{role.mark else ""} w\n".repeat(length) + "\n" }

// Returns the new paragraph's position.
fn Plan.write(edit self, role: Role, length: Int) -> Int {
  @order.add(typed(role, length))
  @paragraphs.push((role, length))
  @paragraphs.size - 1
}

fn Plan.add(edit self, part: Part) {
  match part {
    :heading => _ = @write(:heading, 1)
    :exchange(length, replies) => {
      prompt = @write(:spoken, length)
      for reply in replies {
        match reply {
          :instruction(rows) => _ = @write(:instruction, rows)
          :response(rows) => @pairs.push((prompt, @write(:response, rows)))
        }
      }
    }
    :psalm(verses, is_in_bold, refrain) => if not verses.is_empty() {
      @order.add("@refrain {refrain}\n")
      for length in verses {
        // A verse in bold answers what's above it, unless that's a response too.
        is_an_answer =
          is_in_bold and @paragraphs.last() is some((above, _)) and above is not :response
        verse = @write(if is_in_bold { :response } else { :spoken }, length)
        @paragraphs.push((:response, refrain))
        @verses.push((verse, verse + 1))
        if not is_an_answer { @pairs.push((verse, verse + 1)) }
      }

      @order.add("@end\n")
    }
  }
}

fn Plan.rows_between(self, first: Int, last: Int) -> Int {
  var rows = @paragraphs[first].1
  for at in first + 1..=last {
    ((above, _), (role, length)) = (@paragraphs[at - 1], @paragraphs[at])
    rows += length + if above is :heading or (above, role) == (:spoken, :response) { 0 } else { 1 }
  }

  rows
}

// Returns the pages that each paragraph begins and ends on.
fn Plan.pages(self, format: Format) -> (List<Int>, List<Int>) {
  var printed = List<(Role, Int)>()
  for number, page in lay_out(service(@order, @texts).paragraphs, format) {
    printed.append(page.rows.filter_map(row => row.map(words => (words.role, number))))
  }

  expect printed.map(row => row.0)
    == @paragraphs.flat_map(((role, length)) => List.filled(length, role))
  var tops = List<Int>(), bottoms = List<Int>(), row = 0
  for (_, length) in @paragraphs {
    tops.push(printed[row].1)
    row += length
    bottoms.push(printed[row - 1].1)
  }

  (tops, bottoms)
}

const plain_refrains = [1, 2, 3, 4, 5].map(rows => "@text {rows}\n{"w\n".repeat(rows)}").join("")

// These give from 4 to 15 rows, so that most services have exchanges that only just fit.
type LargeSize = Int where 28 <= it <= 72

test "no page is turned between any prompt and its response or refrain, if they fit" (
  parts: List<Part>,
  size: LargeSize,
) {
  var plan = Plan { texts: plain_refrains }
  for part in parts { plan.add(part) }
  format = Format { paper: :letter, size }
  height = format.rows_per_page()
  (tops, bottoms) = plan.pages(format)
  for (prompt, response) in plan.pairs {
    if plan.rows_between(prompt, response) <= height { expect tops[prompt] == bottoms[response] }
  }

  for at in 1..plan.paragraphs.size {
    (above, role) = (plan.paragraphs[at - 1].0, plan.paragraphs[at].0)
    if role is not :response or above is :response { continue }
    gives_way = above is not :spoken and plan.verses.any(((verse, last)) => {
      verse == at and plan.rows_between(at, last) <= height < plan.rows_between(at - 1, last)
    })

    if plan.rows_between(at - 1, at) <= height and not gives_way {
      expect tops[at - 1] == bottoms[at]
    }

    if above is :spoken { expect bottoms[at - 1] == tops[at] }
  }
}

type Few = Int where 1 <= it <= 3
type Paragraphs = List<(Role, Few)> where it.size <= 3
type Preamble = List<(Bool, Short)> where it.size <= 3  // True for a heading.
type Verses = List<(Preamble, Short)> where 1 <= it.size <= 3

// The refrain has a response in its middle, and anything at all around that.
data Hymn {
  before: Paragraphs,
  verses: Verses,
  is_in_bold: Bool,
  refrain: (Paragraphs, Few, Paragraphs),
}

fn is_said(role: Role) -> Bool { role is :spoken | :response }

fn Plan.add_hymn(edit self, hymn: Hymn) {
  for (role, length) in hymn.before { _ = @write(role, length) }
  refrain = hymn.refrain.0 + [(Role.response, hymn.refrain.1)] + hymn.refrain.2
  name = "Refrain {@paragraphs.size}"
  @texts.add("@text {name}\n{refrain.map(((role, length)) => typed(role, length)).join("")}")
  @order.add("@refrain {name}\n")
  for (preamble, length) in hymn.verses {
    for (is_heading, rows) in preamble {
      _ = @write(if is_heading { :heading } else { :instruction }, rows)
    }

    verse = @write(if hymn.is_in_bold { :response } else { :spoken }, length)
    for (role, rows) in refrain {
      @in_refrains.add(@paragraphs.size)
      @paragraphs.push((role, rows))
    }

    last = @paragraphs.find_last_where(((role, _)) => is_said(role)) else panic("there's a verse")
    @verses.push((verse, last))
  }

  @order.add("@end\n")
}

// Returns the spoken paragraph that this one answers, across instructions and a refrain's headings.
fn Plan.prompt_of(self, at: Int) -> Int? {
  if @paragraphs[at].0 is not :response { return none }
  for above in reverse 0..at {
    role = @paragraphs[above].0
    if role is :spoken { return above }
    if role is :response or (role is :heading and not @in_refrains.has(above)) { break }
  }

  none
}

test "a verse shares a page with its refrain if they fit, and so does what fits of its preamble" (
  hymns: List<Hymn>,
  size: LargeSize,
) {
  var plan = Plan {}
  for hymn in hymns { plan.add_hymn(hymn) }
  format = Format { paper: :letter, size }
  height = format.rows_per_page()
  (tops, bottoms) = plan.pages(format)

  for (verse, last) in plan.verses {
    if plan.rows_between(verse, last) > height { continue }

    // A refrain that ends with the leader's words may be the prompt of what comes next.
    if any next in last..tops.size { plan.prompt_of(next) == last } { continue }
    if plan.prompt_of(verse) is some(prompt) and bottoms[prompt] == tops[verse] {
      if plan.rows_between(prompt, last) <= height and not plan.in_refrains.has(prompt) {
        expect tops[prompt] == bottoms[last]
      }

      continue
    }

    expect tops[verse] == bottoms[last]
    if plan.paragraphs[verse].0 is :spoken { continue }
    for above in reverse 0..verse {
      if is_said(plan.paragraphs[above].0) { break }
      if plan.rows_between(above, last) <= height {
        expect tops[above] == tops[verse]
      } else {
        expect bottoms[above] == tops[verse] - 1
        break
      }
    }
  }
}

table Between | text: Str {
  space       | " "
  no_break    | "\u{a0}"
  en_space    | "\u{2002}"
  ideographic | "\u{3000}"
  zero_width  | "\u{200b}"
  hyphen      | "-"
  dash        | "—"
}

type Letters = Int where 1 <= it <= 30

// A word is written as "aoooz", so one that's whole on a row can be told from a part.
test "only a word that's wider than the page is ever split" (
  words: List<(Letters, Between)>,
  role: Role,
  is_stanza: Bool,
  size: LargeSize,
) {
  format = Format { paper: :a4, size }
  style = paper.style_of(role)
  var line = "{role.mark else ""} ", fitting = List<Text>()
  for (letters, between) in words {
    word = "a{"o".repeat(letters)}z"
    line.add("{word}{between.text}")

    // A dash has to stay with the word before it.
    whole = if between is :hyphen | :dash { "{word}{between.text}" } else { word }
    if metrics.width(whole, style.weight) <= format.room(style) { fitting.push(whole) }
  }

  order = if is_stanza { "{line}\n{role.mark else ""} end" } else { line }
  rows = lay_out(service(order).paragraphs, format)
    .flat_map(page => page.rows.filter_map(row => row?.text))
  for word in fitting {
    expect rows.join("\n").count(word) >= fitting.count(other => other == word)
  }
}
