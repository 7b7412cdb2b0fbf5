import ./fixtures { service }
import ./layout

fn printed(order: Str, format: Format = Format { paper: :letter, size: 20 }) -> Text {
  pages = layout.lay_out(service(order).paragraphs, format)
  html(Booklet { title: "</title>", format, pages, note: "for the volunteer" }).into_text()
}

test "each role has its own look" {
  expect printed("# a\n! b\nc\n> d").contains("""
    <p class="large" dir="auto"><span>a</span></p>
    <p class="aside" dir="auto"><span>b</span></p>
    <p></p>
    <p class="plain" dir="auto"><span>c</span></p>
    <p class="strong" dir="auto"><span>d</span></p>
    """)
}

test "supplied words are never taken for markup, and the note isn't included" {
  page = printed("<b>Bread</b> &amp; wine")
  expect page.contains("&lt;b&gt;Bread&lt;/b&gt; &amp;amp; wine")
  expect page.count("</title>") == 1 and not page.contains("volunteer")
}

test "pages are numbered, and have the size that was asked for" {
  page = printed("a\n".repeat(20), Format { paper: :a4, size: 36 })
  expect page.count("<section>") == 2 and page.contains("<footer>2 / 2</footer>")
  expect page.contains("size: a4;") and page.contains("font: 36pt/50.400pt Arial")
  expect page.contains(`.rows { height: 655.200pt; }`)
}
