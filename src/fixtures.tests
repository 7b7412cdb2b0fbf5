// Helpers that several test files share.
import time { Date }
import ./booklet { Request, Sources }
import ./calendar { Calendar }
import ./expand { Service }
import ./observance { Occasion }
import ./paper { Format, TypeSize }
import ./script { Library }
import ./source { File }

pub fn date(text: Str) -> Date { Date.parse(text) else panic("a test's date is valid") }

pub const calendar_text = """
  [Seasons]
  Holy Week: 7 days before Easter to 1 day before Easter
  Lent: 46 days before Easter to 1 day before Easter

  [Feasts]
  Maundy Thursday: 3 days before Easter
  Annunciation: March 25
  Dedication: 2026-05-03; 2027-11-30

  [Apostles]
  Saint Andrew: November 30
  """

pub const ranking_text = """
  [Great days]
  Maundy Thursday
  [Holy days]
  Annunciation
  saint andrew
  Dedication
  """

pub fn read_calendar(days: Str = calendar_text, ranks: Str = ranking_text) -> Calendar {
  Calendar.read(
    File { name: "calendar.txt", contents: days },
    File { name: "ranking.txt", contents: ranks },
  )
}

pub fn occasion(day: Str) -> Occasion { observance.decide(read_calendar(), date(day)) }

pub fn service(order: Str, texts: Str = "", day: Str = "2027-03-25") -> Service {
  calendar = read_calendar()
  steps = script.read_order(File { name: "order", contents: order }, calendar)
  library = Library.read([File { name: "texts", contents: texts }], calendar)
  expand.write_out(steps, library, occasion(day))
}

// What's in a congregation's calendar.txt, ranking.txt, orders/morning.txt and texts/a.txt.
pub data Church { calendar: Text = "", ranking: Text = "", order: Text, texts: Text = "" }

pub const parish = Church {
  calendar: calendar_text,
  ranking: ranking_text,
  order: "@show \{day}\n@use Greeting",
  texts: "@text Greeting\nThe Lord be with you.\n> And also with you.",
}

pub fn Church.sources(self) -> Sources {
  Sources {
    calendar: File { name: "calendar.txt", contents: @calendar },
    ranking: File { name: "ranking.txt", contents: @ranking },
    order: File { name: "orders/morning.txt", contents: @order },
    texts: [File { name: "texts/a.txt", contents: @texts }],
    unread: [],
  }
}

pub fn request(day: Str, size: TypeSize = 24) -> Request {
  format = Format { paper: :a4, size }
  Request { order_name: "morning", date: date(day), preferred: none, format }
}
