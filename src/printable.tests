import unicode
import ./feet
import ./fixtures { service }
import ./metrics { Weight }
import ./script { Role }

fn printed(order: Str, format: Format = Format { paper: :letter, size: 20 }) -> Text {
  sheets = feet.numbered(service(order).paragraphs, format)
  html(Booklet { title: "</title>", sheets, note: "for the volunteer" }).into_text()
}

test "each role has its own look" {
  expect printed("# a\n! b\nc\n> d").contains("""
    <p class="large" dir="ltr"><span>a</span></p>
    <p class="aside" dir="ltr"><span>b</span></p>
    <p></p>
    <p class="plain" dir="ltr"><span>c</span></p>
    <p class="strong" dir="ltr"><span>d</span></p>
    """)
}

test "supplied words are never taken for markup, and the note isn't included" {
  page = printed("<b>Bread</b> &amp; wine")
  expect page.contains("&lt;b&gt;Bread&lt;/b&gt; &amp;amp; wine")
  expect page.count("</title>") == 1 and not page.contains("volunteer")
}

test "pages are numbered, and have the size that was asked for" {
  page = printed("a\n".repeat(20), Format { paper: :a4, size: 36 })
  expect page.count("<section>") == 2 and page.contains("<footer>2 / 2</footer>")
  expect page.contains("size: a4;") and page.contains("font: 36pt/50.400pt Arial")
  expect page.contains(`.rows { height: 655.200pt; }`)
}

// Each of these lengths is one that the layout counts on.
test "the style sheet gives each row the size, weight and place that it was measured for" {
  expect printed("a").contains("""
    @page \{ size: letter; margin: 54pt; }
    body \{ margin: 0; color: #000; background: #fff; }
    body \{ font: 20pt/28.000pt Arial, "Liberation Sans", Helvetica, sans-serif; }
    section \{ width: 504pt; break-inside: avoid; }
    section + section \{ break-before: page; }
    .rows \{ height: 644.000pt; }
    p, footer \{ margin: 0; height: 28.000pt; white-space: pre; }
    footer \{ text-align: center; }
    .large \{ font-weight: bold; font-size: 120%; }
    .aside \{ font-weight: normal; font-size: 100%; border-inline-start: 4.000pt solid #777; padding-inline-start: 16.000pt; }
    .strong \{ font-weight: bold; font-size: 100%; }
    .plain \{ font-weight: normal; font-size: 100%; }
    .run-over span \{ margin-inline-start: 20.000pt; }
    """)
}

// Reads the number that follows `label` in a rule of the style sheet, or 0 if the rule has none.
fn number_in(page: Str, selector: Str, label: Str) -> F64 {
  rule = page.lines().first_where(line => line.starts_with(selector)) else panic("no such rule")
  rest = rule.cut_text(label).1 else return 0.0
  rest.split_in(ascii_set("p%"))[0].to_float() else panic("not a number")
}

test "by the HTML's own lengths, the print is large and inside the paper's margins" (
  format: Format,
  role: Role,
  words: List<(Char, u8)>,
) {
  letters = words.filter(word => unicode.is_letter(word.0))
  line = letters.map(((letter, count)) => "{letter}".repeat(Int(count) % 40)).join(" ")
  page = printed("{role.mark else ""} W {line}\n".repeat(2), format)

  (width_mm, height_mm) = if page.contains("size: a4;") { (210.0, 297.0) } else { (215.9, 279.4) }
  margins = 2.0 * number_in(page, "@page", "margin: ")
  pitch = number_in(page, "p, footer", "height: ")
  rows_height = number_in(page, ".rows", "height: ")
  foot_height = max(pitch, number_in(page, "footer", "height: "))
  expect margins + rows_height + foot_height <= height_mm * 72.0 / 25.4 + 0.001
  for sheet in page.split_text("<section>") { expect F64(sheet.count("<p")) * pitch < rows_height }

  for row in page.lines().filter(row => row.starts_with("<p ")) {
    style = ".{row.split('"').list()[1].cut(' ').0} "
    size = number_in(page, "body \{ font", "font: ") * number_in(page, style, "font-size: ") / 100.0
    expect 16.0 <= size <= pitch

    var edge = number_in(page, style, "border-inline-start: ")
      + number_in(page, style, "padding-inline-start: ")
    if row.contains(" run-over") { edge += number_in(page, ".run-over", "start: ") }
    text = row.split_text("<span>")[1].trim_suffix("</span></p>")
    weight: Weight = if page.contains("{style}\{ font-weight: bold") { :bold } else { :regular }
    expect margins + edge + size * F64(metrics.width(text, weight)) / 1000.0
      <= width_mm * 72.0 / 25.4 + 0.001
  }
}

test "the rest of a stanza's long line is indented, in the HTML and the preview" {
  format = Format { paper: :letter, size: 60 }
  order = "one two three four five\nsix"
  expect printed(order, format)
    .contains(`<p class="plain run-over" dir="ltr"><span>four five</span>`)
  sheets = feet.numbered(service(order).paragraphs, format)
  expect Booklet { title: "", sheets, note: "" }.preview().contains("\n    four five\n  six\n")
}

test "a row that happens to start with a Hebrew word is still read from left to right" {
  page = printed("When the leader has finished the blessing, we all say שלום to our neighbors.")
  expect page.contains(`dir="ltr"><span>שלום to our neighbors.</span>`)
}

// `is_leftward` is none for a word that has no direction of its own.
table Word      | text: Str   | is_leftward: Bool? {
  english       | "(peace)"   | false
  greek         | "εἰρήνη"    | false
  chinese       | "平安"      | false
  hebrew        | "“שָׁלוֹם”"    | true
  arabic        | "سلام"      | true
  syriac        | "ܫܠܡܐ"      | true
  ligature      | "ﷲ"         | true
  number        | "12."       | none
  arabic_number | "١٢"        | none
  marked_right  | "\u{200e}*" | false
  marked_left   | "\u{200f}*" | true
}

test "every row runs the way that its line does, wherever the line wraps" (
  lines: List<List<Word>>,
  role: Role,
  format: Format,
) {
  order = lines.map(words => "{role.mark else ""} {words.map(word => word.text).join(" ")}")
  rows = printed(order.join("\n"), format)
    .lines()
    .filter(row => row.starts_with("<p "))
    .map(row => (row.split('"').list()[3], row.split_text("<span>")[1].trim_suffix("</span></p>")))

  // The direction of each byte that's printed, and the direction that it should have.
  expect rows.flat_map(
    ((direction, text)) => List.filled(text.replace(" ", "").size, "{direction}")
  )
    == lines.flat_map(words => {
      is_leftward = words.filter_map(word => word.is_leftward).first() else false
      List.filled(words.sum(word => word.text.size), "{if is_leftward { "rtl" } else { "ltr" }}")
    })
}

table Marked | mark: Str  | words: Str    | direction: Str {
  rightward  | "\u{200e}" | "שמע Hear"    | "ltr"
  leftward   | "\u{200f}" | "Cantor ברכו" | "rtl"
  arabic     | "\u{61c}"  | "Cantor سلام" | "rtl"
}

test "a direction mark is kept and decides, whatever the words after it begin with" {
  marked = each(Marked.all)
  lead = each("", `\`, "> ", "! ", "# ", "@show ")
  for first in u8('!')..=u8('~') {
    // These would be the line's own mark, or part of a @show's notation.
    if lead == "" and first is '@' | '#' | '!' | '>' | '\\' { continue }
    if lead == "@show " and first is '{' | '}' | '|' { continue }
    line = "{marked.mark}{Char(first)}{marked.words}"
    row: Html = "dir=\"{marked.direction}\"><span>{line}</span>"
    expect printed("{lead}{line}").contains(row.text())
  }
}
