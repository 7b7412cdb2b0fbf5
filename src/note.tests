import ./fixtures { date, occasion, read_calendar, service }
import ./observance

test "the note explains the day, and each slot, condition and refrain" {
  order = """
    @use For \{day} | For \{season} | Usual
    @if weekday is Sunday
    @else
    @optional Notices
    @end
    """
  texts = "@text For Lent\n@refrain R\na\n\nb\n@end\n@text R\nR\n@text Usual\nusual"
  expect write("Title", occasion("2027-03-25"), service(order, texts).reasons) == """
    Why each text was chosen
    Title

    Season: Holy Week, Lent
    Special day: Maundy Thursday (rank 1, Great days)
      It outranks Annunciation (rank 2, Holy days).

    order:1: @use For \{day} | For \{season} | Usual
      "For Maundy Thursday" isn't supplied.
      "For Holy Week" isn't supplied.
      Used "For Lent", from texts:1.

        texts:2: @refrain R
          Used "R", from texts:7.

        texts:2: @refrain R
          The refrain is written out after 2 verses.

    order:2: @if weekday is Sunday
      Skipped, as the weekday is Thursday.

    order:3: @else
      Followed, as no condition before it held.

    order:4: @optional Notices
      "Notices" isn't supplied.
      Left out, as it's optional.

    """
}

test "a tie is recorded even once it's settled" {
  settled = observance.decide(read_calendar(), date("2027-11-30"), "Saint Andrew")
  expect write("", settled, [])
    .ends_with("  It ties with Dedication (rank 2, Holy days), and was chosen by --prefer.\n")
}

test "an ordinary day is explained too" {
  reasons = service("@if day is not Annunciation\n@end", day: "2027-07-01").reasons
  note = write("", occasion("2027-07-01"), reasons)
  expect note.contains("Season: none\nSpecial day: none\n")
  expect note.ends_with("Followed, as no day in the calendar applies.\n")
}

test "a condition on the season is explained by all of the date's seasons" {
  expect write("", occasion("2027-03-25"), service("@if season is Lent\n@end").reasons)
    .ends_with("Followed, as the season is Holy Week and Lent.\n")
}

test "a directive is quoted without what can't be seen before it" {
  reasons = service("\u{feff}\u{200f}@optional A").reasons
  expect write("Title", occasion("2027-03-25"), reasons).contains("order:1: @optional A\n")
}
