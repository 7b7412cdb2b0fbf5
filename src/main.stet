// The command, which is the only module that touches files.
import cli
import io
import time
import ./booklet { Request, Sources }
import ./observance { NotEligible, Tie }
import ./paper { Format, Paper, TypeSize }
import ./source { File, Mistake }

// Writes out an order of service for one date, as a large-print booklet.
data Options {
  folder: cli.File,     // holds calendar.txt, ranking.txt, orders/ and texts/
  order: Text,          // which order of service: morning means orders/morning.txt
  date: time.Date,      // as in 2027-03-28
  size: TypeSize = 20,  // the type size in points, from 16 to 72
  paper: Paper = :letter,
  prefer: Text?,  // the day to keep, if the ranking leaves a tie
}

Options is cli.Cli {
  folder as "FOLDER",
  order as "ORDER",
  date as "DATE",
  size as "--size POINTS",
  paper as "--paper",
  prefer as "--prefer DAY"
}

table Exit    | code: u8 {
  mistake     | 1
  unusable    | 2
  not_written | 3
  tie         | 4
}

fn stop(exit: Exit, message: Str) -> u8 {
  io.print_error("booklet: {message}")
  exit.code
}

fn read_sources(folder: Path, order: Str) -> Sources {
  Sources {
    calendar: File { name: "calendar.txt", contents: io.read_text("{folder}/calendar.txt") },
    ranking: File { name: "ranking.txt", contents: io.read_text("{folder}/ranking.txt") },
    order: File {
      name: "orders/{order}.txt",
      contents: io.read_text("{folder}/orders/{order}.txt"),
    },
    texts: io.list_names("{folder}/texts").filter(is_text_file).map(name => {
      File { name: "texts/{name}", contents: io.read_text("{folder}/texts/{name}") }
    }),
  }
}

// Editors leave hidden files and lock files beside those that they have open.
fn is_text_file(name: Str) -> Bool {
  name.lower_ascii().ends_with(".txt") and not name.starts_with(".") and not name.starts_with("~$")
}

fn describe(tie: Tie, date: time.Date) -> Text {
  names = tie.days.map(day => "\"{day.name}\"").join(" and ")
  "a tie on {date}: {names} share the rank \"{tie.days[0].rank.title}\". "
    + "Choose one with --prefer, or rank them apart in ranking.txt."
}

fn main() -> u8 {
  options = cli.read<Options>("booklet") catch e { return cli.report(e) }
  sources = read_sources(options.folder.path(), options.order) catch e {
    return stop(:unusable, "{e}")
  }

  request = Request {
    order_name: options.order,
    date: options.date,
    preferred: options.prefer,
    format: Format { paper: options.paper, size: options.size },
  }

  made = booklet.make(sources, request) catch e {
    return match e {
      Mistake(mistake) => stop(:mistake, "{mistake}")
      Tie(tie) => stop(:tie, describe(tie, options.date))
      NotEligible(day) =>
        stop(:unusable, "--prefer: \"{day.name}\" isn't a highest-ranked day on {options.date}")
    }
  }

  io.with_stdout(add => add("{made.preview()}\n{made.note}")) catch e {
    return stop(:not_written, "{e}")
  }

  0
}
