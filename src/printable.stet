// Writes a booklet as one HTML file to print from a browser. Every row has a fixed height and can't
// wrap, so the browser's pages are the ones that the layout chose.
import markup
import ./booklet { Booklet }
import ./feet { Foot }
import ./pages { Words }
import ./paper { Format, Style }

pub fn html(booklet: Booklet) -> Html {
  var sheets = List<Html>()
  for index, page in booklet.sheets.pages {
    rows = page.rows.map(row => row_html(row))
    sheets.push("""
      <section>
      <div class="rows">
      {rows}</div>
      <footer>{foot_text(booklet.sheets.feet[index])}</footer>
      </section>

      """)
  }

  """
    <!doctype html>
    <meta charset="utf-8">
    <title>{booklet.title}</title>
    {style_sheet(booklet.sheets.format)}
    {sheets}
    """
}

// The style sheet keeps a foot's line breaks.
fn foot_text(foot: Foot) -> Text { foot.rows.map(row => row.text).join("\n") }

fn row_html(row: Words?) -> Html {
  words = row else return "<p></p>\n"
  style = paper.style_of(words.role).name
  classes = if words.is_run_over { "{style} run-over" } else { "{style}" }
  "<p class=\"{classes}\" dir=\"{words.direction.name}\"><span>{words.text}</span></p>\n"
}

fn points(format: Format, thousandths: Int) -> Text {
  length = format.size * thousandths
  "{length / 1000}.{(length % 1000).zero_pad(3)}pt"
}

fn style_rule(style: Style, format: Format) -> Text {
  weight = match style.weight {
    :regular => "normal"
    :bold => "bold"
  }

  // The bar is part of the indent.
  bar = points(format, paper.indent / 5)
  space = points(format, paper.indent - paper.indent / 5)
  edge = if style.is_indented {
    " border-inline-start: {bar} solid #777; padding-inline-start: {space};"
  } else {
    ""
  }

  ".{style.name} \{ font-weight: {weight}; font-size: {style.percent_size}%;{edge} }"
}

// Only numbers and the program's own words go in here, so there's nothing to escape.
fn style_sheet(format: Format) -> Html {
  pitch = points(format, paper.row_pitch)
  foot_height = points(format, paper.row_pitch * format.foot_rows)
  taller = if format.foot_rows > 1 { " height: {foot_height};" } else { "" }
  markup.any_html("""
    <style>
    @page \{ size: {format.paper.name}; margin: {paper.margin}pt; }
    body \{ margin: 0; color: #000; background: #fff; }
    body \{ font: {format.size}pt/{pitch} Arial, "Liberation Sans", Helvetica, sans-serif; }
    section \{ width: {format.paper.width - 2 * paper.margin}pt; break-inside: avoid; }
    section + section \{ break-before: page; }
    .rows \{ height: {points(format, format.foot_top())}; }
    p, footer \{ margin: 0; height: {pitch}; white-space: pre; }
    footer \{ text-align: center;{taller} }
    {Style.all.map(style => style_rule(style, format)).join("\n")}
    .run-over span \{ margin-inline-start: {points(format, paper.indent)}; }
    @media screen \{
      body \{ background: #ccc; }
      section \{ margin: 18pt auto; padding: {paper.margin}pt; background: #fff; }
    }
    </style>
    """)
}
