// The command, which is the only module that touches files.
import cli
import io
import time
import ./booklet { Booklet, Request, Sources }
import ./feet { NoRoom }
import ./observance { NotEligible, Tie }
import ./paper { Format, Paper, TypeSize }
import ./printable
import ./source { File, Mistake }

// Writes out an order of service for one date, as a large-print booklet.
data Options {
  folder: cli.File,  // holds calendar.txt, ranking.txt, orders/, texts/ and any books.txt
  order: Text,  // which order of service: morning means orders/morning.txt
  date: time.Date,  // as in 2027-03-28
  out: cli.File?,  // the folder to save the booklet and its note in; without it, they're previewed
  size: TypeSize = 20,  // the type size
  paper: Paper = :letter,  // the paper that it will be printed on
  prefer: Text?,  // the day to keep, if the ranking leaves a tie
  dated: Bool,  // put the date at the foot of every page
}

Options is cli.Cli {
  folder as "FOLDER",
  order as "ORDER",
  date as "DATE",
  out as "-o --out FOLDER",
  size as "--size POINTS",
  paper as "--paper",
  prefer as "--prefer DAY",
  dated as "--dated"
}

table Exit    | code: u8 {
  mistake     | 1
  unusable    | 2
  not_written | 3
  tie         | 4
}

fn stop(exit: Exit, message: Str) -> u8 {
  io.print_error("booklet: {message}")
  exit.code
}

fn read_sources(folder: Path, order: Str) -> Sources {
  names = io.list_names("{folder}/texts").filter(name => not is_hidden(name))
  Sources {
    calendar: File { name: "calendar.txt", contents: io.read_text("{folder}/calendar.txt") },
    ranking: File { name: "ranking.txt", contents: io.read_text("{folder}/ranking.txt") },
    books: File { name: "books.txt", contents: read_if_there("{folder}/books.txt") },
    order: File {
      name: "orders/{order}.txt",
      contents: io.read_text("{folder}/orders/{order}.txt"),
    },
    other_orders: read_other_orders(folder, order),
    texts: names.filter(is_text_file).map(name => {
      File { name: "texts/{name}", contents: io.read_text("{folder}/texts/{name}") }
    }),
    unread: names.filter(name => not is_text_file(name)).map(name => "texts/{name}"),
  }
}

// Whatever can't be read is left out, since another order must never stop this one's booklet.
fn read_other_orders(folder: Path, order: Str) -> List<File> {
  names = io.list_names("{folder}/orders") catch _ { return [] }
  names.filter_map(name => {
    if name == "{order}.txt" or is_hidden(name) or not is_text_file(name) { return none }
    contents = try (read_regular_file("{folder}/orders/{name}") catch _ { none })
    File { name: "orders/{name}", contents }
  })
}

// Reading a named pipe could wait forever.
fn read_regular_file(path: Path) -> Text? {
  if io.stat(path)?.kind is some(:file) { io.read_text(path) } else { none }
}

// A link that leads nowhere is there, and can't be read.
fn read_if_there(path: Path) -> Text {
  if io.exists(path) { io.read_text(path) } else { "" }
}

// Editors leave hidden files and lock files beside those that they have open.
fn is_hidden(name: Str) -> Bool { name.starts_with(".") or name.starts_with("~$") }

fn is_text_file(name: Str) -> Bool { name.lower_ascii().ends_with(".txt") }

// The old booklet goes first and the new one comes last. So however a run ends, a booklet that's
// there is whole, and has its own note beside it.
fn save(made: Booklet, out: Path, name: Str) {
  io.make_folders(out)
  _lock = io.lock("{out}/")
  io.remove("{out}/{name}.html")
  io.save("{out}/{name}-note.txt", made.note)
  io.save("{out}/{name}.html", printable.html(made).text())
}

fn deliver(made: Booklet, options: Options) {
  out = options.out else return io.with_stdout(add => add("{made.preview()}\n{made.note}"))
  name = "{options.date}-{options.order}"
  save(made, out.path(), name)
  length = made.sheets.pages.size.with_noun("page", "pages")
  io.write_stdout(
    "Booklet: {out.text()}/{name}.html, {length}\nNote: {out.text()}/{name}-note.txt\n"
  )
}

// A note that was saved there would be read as one of the texts.
fn saves_among_texts(options: Options) -> Bool {
  options.out is some(out) and io.is_within(out.path(), "{options.folder.path()}/texts")
}

fn describe(tie: Tie, date: time.Date) -> Text {
  names = tie.days.map(day => "\"{day.name}\"").join(" and ")
  "a tie on {date}: {names} share the rank \"{tie.days[0].rank.title}\". "
    + "Choose one with --prefer, or rank them apart in ranking.txt."
}

fn main() -> u8 {
  options = cli.read<Options>("booklet") catch e { return cli.report(e) }
  sources = read_sources(options.folder.path(), options.order) catch e {
    return stop(:unusable, "{e}")
  }

  is_misplaced = saves_among_texts(options) catch e { return stop(:not_written, "{e}") }
  if is_misplaced {
    return stop(:unusable, "--out can't be in the folder of texts")
  }

  request = Request {
    order_name: options.order,
    date: options.date,
    preferred: options.prefer,
    format: Format { paper: options.paper, size: options.size },
    is_dated: options.dated,
  }

  made = booklet.make(sources, request) catch e {
    return match e {
      Mistake(mistake) => stop(:mistake, "{mistake}")
      Tie(tie) => stop(:tie, describe(tie, options.date))
      NotEligible(day) =>
        stop(:unusable, "--prefer: \"{day.name}\" isn't a highest-ranked day on {options.date}")
      NoRoom(_) => stop(
        :unusable,
        "--dated: at {options.size} points, the foot leaves no room for the service",
      )
    }
  }

  for warning in made.warnings { io.print_error("booklet: warning: {warning}") }
  deliver(made, options) catch e { return stop(:not_written, "{e}") }

  0
}
