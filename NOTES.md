# Notes

## Open questions about the spec
- **Is a Greek iota subscript an accent?** Here it's the letter iota, as it was before accents stopped
  counting, so "ᾠδή" matches `ΩΙΔΗ` and not `ΩΔΗ`. The other choice swaps those two.
- **Is a `@show` that doesn't apply like a slot that prints nothing?** Here the heading above it gets the
  same warning, as it does on a date when the `@show` applies. It still doesn't end a paragraph.

## Rules that must always hold
1. Our texts are printed word for word: nothing is added, changed or put out of order, and nothing is
   dropped but what a slot's list of verses leaves out.
2. I never have to look anything up. Every slot is filled and every refrain is written out, or else
   there's no booklet.
3. A slot gets the first of its fallbacks that we have supplied.
4. When special days coincide, the one that we rank highest is kept. A tie is reported, and never
   settled for us.
5. I never turn the page between a prompt and its response, if both fit on one page.
6. The print is always large, and never runs off the page.
7. The note tells the truth about why each text was chosen.
8. A warning never changes a page, or which text is chosen.
9. I never turn the page between a verse and its refrain when both fit on one, unless the verse has to
   stay with a spoken prompt.
10. I get every verse that I cite, once, word for word and in the text's order, and no other verse, or
    else there's no booklet.
11. Marking a text's verses never changes the pages of a booklet that uses it whole.
12. Every page of a dated booklet has the right date, its own number and the true count of pages.
13. `--dated` never changes the words of the service, their order, or the note.
14. An `@optional` never joins the lines around it.

## Other rules
- In a name, a punctuation mark is what Unicode calls one, so a space beside a symbol such as `+` counts.
  Greek breathings and the diaeresis are accents, but an iota subscript is the letter iota, as in capitals.
- Characters that can't be seen, such as a zero-width space, don't count in a name or before a line's
  mark, and a line that has no others is blank.
- Seasons aren't ranked, and may overlap. A condition sees them all, and `{season}` tries each in the
  calendar's order. So a lectionary's years can be seasons too.
- `day` and `kind` mean only the day that's kept. A tie below the highest rank doesn't matter.
- The ranking can't list days under the same heading in two places, since they'd be both equal and not.
- An outranked day isn't moved to another date. The note lists it as outranked.
- `--prefer` can't choose a day that's outranked, or that doesn't fall on the date.
- Dates are Gregorian, and a day runs from midnight. Eves and lunar feasts are listed by their dates.
- A span can't end or start on February 29 or a fifth Sunday.
- A line of the calendar gets one warning if any of its spans has no days in the year, even if its other
  dates do. `every Sunday from A to B` goes by the span alone, and a single day such as February 29 gets
  none. These warnings come first, in the calendar's order.
- A condition that names something unknown is a mistake on any date. An unfilled slot, or a text that
  uses itself, is only a mistake on a date that reaches it.
- A text that prints nothing on the date doesn't fill an `@use` or a `@refrain`. With `@optional` it
  may print nothing. The next fallback isn't tried. A heading or an instruction counts as printing,
  but there's a warning if the text's words are all left out, or if a refrain has a heading and no words.
- Two texts can't share a name, a text can't be blank, and a booklet can't be empty.
- Line breaks are kept, but indentation and runs of spaces aren't. Control characters are refused.
- A word that's wider than the page is split without a hyphen, and so is a stack of letters that is.
  Words that are joined by dashes or no-break spaces are parted there first.
- The rest of a stanza's long line is indented, unless that would split a word.
- A line is read in the direction of its first letter, however it wraps. A direction mark (U+200E or
  U+200F) before that letter decides it instead. It goes after any `>`, `#`, `!` or `\` that marks the line.
- A text starts and ends a paragraph, and an `@optional` that the date reaches ends one even if it isn't
  supplied. A condition doesn't.
- For a refrain, a verse is a spoken paragraph with its responses, or a response that has no prompt,
  wherever the `@verse` marks are. A refrain comes only after verses, so `@use` it to have it first too.
  It's all a response unless part is marked `>`. It comes before an instruction that's below the verse.
- A `@refrain` with no verse before its `@end` is a mistake, unless what's there is all left out on
  the date, or a list has left out its verses. Then the refrain is left out too. Its slot still has
  to be filled, and the note says "after 0 verses", unless it's in a verse that's left out.
- A verse's number is in the digits 0 to 9, and its letter may be a capital. A mark's number has to fit
  in 63 bits. A line that's only a mark such as `>` counts as blank in a verse.
- A verse that begins above a `@refrain` goes on past its `@end`, if no mark has ended it.
- A `@refrain` line goes with the verses that are marked before its `@end`, if there are any. It's
  written out after those that are printed, even if the verse above it is left out, and a verse that has
  no other line is a mistake.
- A verse that's cited may print nothing, if its own `@if` or `@optional` leaves it empty on the date.
- A list is never made from a blank's value, and `@show` has none. With several seasons, each is tried
  by its whole name and then without the list, before the next season is.
- In a verse that's left out, an `@if` or a `@show` still ends a paragraph if it would have on that date.
- The warning that a text's words are all left out goes by the lines that its list keeps.
- An instruction between a prompt and its response stays with them, and counts toward whether they fit.
- A response of several paragraphs keeps as many with its prompt as fit. If not even the first does,
  a spoken prompt's last rows go with it. Across an instruction, that's only if they fit.
- If a verse in bold and its refrain fit on a page, as many of the headings and instructions just
  above them as fit go with them, nearest first, and the rest end the page before. If the two don't
  fit, the verse is the response to what's above it, unless that's a response too.
- An instruction at the end of a refrain needn't fit with the verse, so it may go overleaf. So may a
  refrain that's only an instruction.
- If a refrain's last words are the leader's, and a response comes next, they're its prompt. Rule 5
  then comes before rule 9. It does too if a second refrain follows at once, as more of the response.
- Where they can, headings and instructions stay with what follows, and paragraphs stay whole.
- The only words added to a booklet are each page's foot, which is "2 / 5" unless it's dated, and what
  `@show` asks for. The foot gets no warning, and isn't in the note.
- A dated foot that's wider than the page wraps in the booklet's own type, so a page may hold as few as
  two rows. It starts a row with "page", unless that would take an extra row.
- Every page leaves room for the booklet's tallest foot, and "fit on a page" means in the rows that are
  left. A foot of one row changes no page turn.
- The blank row above the foot shrinks if the page would otherwise hold just one row. If even that can't
  leave two, there's no booklet, and the exit code is 2. That takes 100,000 pages at 70 points or more.
- Warnings go in the note and to standard error. They cover files in texts/ that don't end in .txt
  (hidden ones are ignored), and printed lines that look like references in English: a page or hymn
  number, "see" or "repeat" with a place, a cue such as "(Refrain)", "etc.", a response that ends in
  "…", a directive in the middle of a line, a blank such as `{day}` outside a name, and a heading such
  as "Psalm 23" with no words under it. Such a line is still printed as it was supplied.
- A line gets that warning too if it has a name from books.txt, as whole words, and then a digit, with
  only spaces, punctuation or symbols between. So "BCP, #358" does, but "BCP358" is one word. A
  heading with words under it is a credit, and gets no warning for a book.
- So does an instruction that names a psalm, canticle or song by number, if there are no words to say
  between the heading above it and the next. The booklet's start and end count as headings.
- Headings on lines that follow each other are a title and its subtitle, and share the words below. If a
  slot, a condition or a `@show` between two headings prints nothing, the first has no words, as if a
  blank line were there. A condition that prints the second heading leaves it a subtitle.
- If a slot passes over a name that was made from words and a single `{day}`, `{kind}` or `{season}`,
  each text whose name has those words around something else gets one warning, unless some slot could
  name it. Other texts that are kept for later get none. `Collect for {day}` makes no name on a date
  with no special day, so a misnamed collect is only reported on a special day.
- A fallback that has a list counts there as two names, with the list and without it, both when it's
  passed over and as a slot that could name a text.
- For that, every `@use`, `@optional` and `@refrain` counts, in every order and text, whatever its
  conditions. Each blank may be any of the calendar's days, kinds or seasons, or any weekday or date.
  The other orders are the .txt files in orders/ that aren't hidden. One that has a mistake, or can't
  be read, isn't counted and never stops the booklet.
- Saving replaces the booklet and note for that date and order. If it fails partway there may be no
  booklet, but never one beside the wrong note. `--out` can't be inside texts/.
