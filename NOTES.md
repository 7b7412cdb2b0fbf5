# Notes

## Open questions about the spec
There are none.

## Rules that must always hold
1. Our texts are printed word for word: nothing is added, changed or put out of order. If a slot cites
   verses, I get each of them once and no other verse, or else there's no booklet. Nothing else is dropped.
2. I never have to look anything up. Every slot is filled and every refrain is written out, or else
   there's no booklet.
3. A slot gets the first of its fallbacks that we have supplied.
4. A slot never joins the lines around it, even if it's an `@optional` that isn't supplied.
5. When special days coincide, the one that we rank highest is kept. A tie is reported, and never
   settled for us.
6. I never turn the page between a prompt and its response, or between a verse and its refrain, if both
   fit on one page. Where the two clash, a spoken prompt and its response come first.
7. The print is always large, and never runs off the page.
8. The note tells the truth about why each text was chosen.
9. A warning never changes a page, or which text is chosen.
10. Marking a text's verses never changes the pages of a booklet that uses it whole.
11. Every page of a dated booklet has the right date, its own number and the true count of pages. The
    words of the service, their order and the note are the same as without `--dated`.

## Other rules
These are the ones that neither SPEC.md nor README.md gives.

### Files and names
- In a name, a punctuation mark is what Unicode calls one, so a space beside a symbol such as `+` counts.
  Greek breathings and the diaeresis are accents, but an iota subscript is the letter iota, so "ᾠδή"
  matches `ΩΙΔΗ` and not `ΩΔΗ`.
- Characters that can't be seen, such as a zero-width space, don't count in a name or before a line's
  mark, and a line that has no others is blank. Control characters are refused.
- Hidden files in texts/ and orders/ are ignored.
- Saving replaces the booklet and note for that date and order. If it fails partway there may be no
  booklet, but never one beside the wrong note. `--out` can't be inside texts/.

### Days and seasons
- Dates are Gregorian, and a day runs from midnight. Eves and lunar feasts are listed by their dates.
- A span can't end or start on February 29 or a fifth Sunday.
- Seasons aren't ranked, and may overlap. A condition sees them all, and `{season}` tries each in the
  calendar's order. So a lectionary's years can be seasons too.
- The ranking can't list days under the same heading in two places, since they'd be both equal and not.
- `day` and `kind` mean only the day that's kept. An outranked day is listed in the note, and isn't moved
  to another date. A tie below the highest rank doesn't matter.
- `--prefer` can't choose a day that's outranked, or that doesn't fall on the date.

### Slots and paragraphs
- A condition that names something unknown is a mistake on any date. An unfilled slot, or a text that
  uses itself, is only a mistake on a date that reaches it.
- A text can't be blank, and a booklet can't be empty. A text that prints nothing on the date, not even a
  heading or an instruction, doesn't fill an `@use` or a `@refrain`, though it does an `@optional`. The
  next fallback isn't tried.
- A text starts and ends a paragraph, and a `@show` that applies is one. A condition, or a `@show` that
  doesn't apply, doesn't end one. That's the same in a verse that's left out.

### Refrains
- A refrain comes only after verses, so `@use` it to have it first too. It comes before an instruction
  that's below the verse. It's all a response unless part is marked `>`.
- A `@refrain` with no verse before its `@end` is a mistake, unless what's there is all left out on
  the date, or a list has left out its verses. Then the refrain is left out too. Its slot still has
  to be filled, and the note says "after 0 verses", unless it's in a verse that's left out.

### Marked verses
- A verse's number is in the digits 0 to 9, and its letter may be a capital. A mark's number has to fit
  in 63 bits. A line that's only a mark such as `>` counts as blank in a verse.
- A verse that begins above a `@refrain` goes on past its `@end`, if no mark has ended it. But the
  `@refrain` line goes with the verses that are marked before that `@end`, if there are any. It's written
  out after those that are printed, even if the verse above it is left out, and a verse that has no other
  line is a mistake.
- A verse that's cited may print nothing, if its own `@if` or `@optional` leaves it empty on the date.
- A `@show` has no list. With several seasons, a slot tries each by its whole name and then without the
  list, before it tries the next season.

### Rows
- Line breaks are kept, but indentation and runs of spaces aren't. The rest of a stanza's long line is
  indented, unless that would split a word.
- A word that's wider than the page is split without a hyphen, and so is a stack of letters that is.
  Words that are joined by dashes or no-break spaces are parted there first.
- A line is read in the direction of its first letter, however it wraps. A direction mark (U+200E or
  U+200F) before that letter decides it instead. It goes after any `>`, `#`, `!` or `\` that marks the line.

### Page turns
- A response keeps as many of its paragraphs with its prompt as fit, counting any instruction between
  them. If not even the first does, a spoken prompt's last rows go with it. Across an instruction, that's
  only if they fit.
- If a verse in bold and its refrain fit on a page, as many of the headings and instructions just
  above them as fit go with them, nearest first, and the rest end the page before. If the two don't
  fit, the verse is the response to what's above it, unless that's a response too.
- An instruction that ends a refrain, or that's all of it, needn't fit with the verse, so it may go overleaf.
- Where they can, headings and instructions stay with what follows, and paragraphs stay whole.

### The foot of a page
- The only words added to a booklet are each page's foot and what `@show` asks for. The foot gets no
  warning, and isn't in the note.
- A dated foot that's wider than the page wraps in the booklet's own type, and starts a row with "page"
  unless that would take an extra row. Every page leaves room for the booklet's tallest foot, and "fit on
  a page" means in the rows that are left, which may be as few as two.
- The blank row above the foot shrinks if the page would otherwise hold just one row. If even that can't
  leave two, there's no booklet. That takes 100,000 pages at 70 points or more.

### Warnings
Warnings go in the note and to standard error. They're given for these things, in this order:
- **An empty span.** A line of the calendar gets one warning if any of its spans has no days in the year,
  even if its other dates do, and these come in the calendar's order. `every Sunday from A to B` goes by
  the span alone, and a single day such as February 29 gets none.
- **A file in texts/ that doesn't end in .txt.**
- **A slot with no words to say.** That's an `@use` or a `@refrain` whose text has words, among the lines
  that any list keeps, but prints only headings or instructions on the date. It's also a refrain that has
  a heading and no words.
- **A printed line that looks like a reference,** in English:
  - It has a page or hymn number, "see" or "repeat" with a place, a cue such as "(Refrain)", "etc.", a
    directive in its middle or a blank such as `{day}`, or it's a response that ends in "…".
  - It has a name from books.txt, as whole words, and then a digit, with only spaces, punctuation or
    symbols between. So "BCP, #358" does, but "BCP358" is one word.
  - It's a heading such as "Psalm 23" with no words under it. Headings on lines that follow each other are
    a title and its subtitle, and share the words below, even if a condition prints the second. But if a
    slot, a condition or a `@show` between them prints nothing, the first has no words.
  - It's an instruction that names a psalm, canticle or song by number, and there are no words to say
    between the heading above it and the next. The booklet's start and end count as headings.
- **A misnamed text.** If a slot passes over a name that was made from words and a single `{day}`, `{kind}`
  or `{season}`, each text whose name has those words around something else gets one warning, unless some
  slot could name it. `Collect for {day}` makes no name on a date with no special day, so a misnamed
  collect is only reported on a special day.
  - Every `@use`, `@optional` and `@refrain` counts, in every order and text, whatever its conditions. Each
    blank may be any of the calendar's days, kinds or seasons, or any weekday or date.
  - A fallback that has a list counts as two names, with the list and without it, both when it's passed
    over and as a slot that could name a text.
  - The other orders are the .txt files in orders/. One that has a mistake, or can't be read, isn't counted
    and never stops the booklet.
