# Notes

## Open questions about the spec
- **Is an instruction at the end of a refrain part of what has to fit with the verse?** Here it isn't,
  since nobody says it, so it may go overleaf. So may a refrain that's only an instruction.
- **Does a slot pass over `Collect for {day}` on a date that has no special day?** Here it doesn't, as
  no name is made and no spelling could have changed the booklet. So a misnamed collect is only
  reported on a special day. The other choice is to report it in every booklet.

## Rules that must always hold
1. Our texts are printed word for word: nothing is dropped, added, changed or put out of order.
2. I never have to look anything up. Every slot is filled and every refrain is written out, or else
   there's no booklet.
3. A slot gets the first of its fallbacks that we have supplied.
4. When special days coincide, the one that we rank highest is kept. A tie is reported, and never
   settled for us.
5. I never turn the page between a prompt and its response, if both fit on one page.
6. The print is always large, and never runs off the page.
7. The note tells the truth about why each text was chosen.
8. A warning never changes a page, or which text is chosen.
9. I never turn the page between a verse and its refrain when both fit on one, unless the verse has to
   stay with a spoken prompt.

## Other rules
- Names match whatever their capitals, spacing, or style of apostrophe, quotation mark or dash.
  Characters that can't be seen, such as a zero-width space, don't count in a name or before a line's
  mark, and a line that has no others is blank.
- Seasons aren't ranked, and may overlap. A condition sees them all, and `{season}` tries each in the
  calendar's order. So a lectionary's years can be seasons too.
- `day` and `kind` mean only the day that's kept. A tie below the highest rank doesn't matter.
- The ranking can't list days under the same heading in two places, since they'd be both equal and not.
- An outranked day isn't moved to another date. The note lists it as outranked.
- `--prefer` can't choose a day that's outranked, or that doesn't fall on the date.
- Dates are Gregorian, and a day runs from midnight. Eves and lunar feasts are listed by their dates.
- A span runs from its start to its next end, even over the new year. If its ends cross only in some
  years, it's empty in those. It can't end or start on February 29 or a fifth Sunday.
- A condition that names something unknown is a mistake on any date. An unfilled slot, or a text that
  uses itself, is only a mistake on a date that reaches it.
- A text that prints nothing on the date doesn't fill an `@use` or a `@refrain`. With `@optional` it
  may print nothing. The next fallback isn't tried. A heading or an instruction counts as printing,
  but there's a warning if the text's words are all left out, or if a refrain has a heading and no words.
- Two texts can't share a name, a text can't be blank, and a booklet can't be empty.
- Line breaks are kept, but indentation and runs of spaces aren't. Control characters are refused.
- A word that's wider than the page is split without a hyphen, and so is a stack of letters that is.
  Words that are joined by dashes or no-break spaces are parted there first.
- The rest of a stanza's long line is indented, unless that would split a word.
- A line is read in the direction of its first letter, however it wraps. A direction mark (U+200E or
  U+200F) before that letter decides it instead.
- A text starts and ends a paragraph. A condition doesn't.
- A verse is a spoken paragraph with its responses, or a response that has no prompt. A refrain comes
  only after verses, so `@use` it to have it first too. It's all a response unless part is marked `>`.
- A `@refrain` with no verse before its `@end` is a mistake, unless what's there is all left out on
  the date. Then the refrain is left out too.
- An instruction between a prompt and its response stays with them, and counts toward whether they fit.
- A response of several paragraphs keeps as many with its prompt as fit. If not even the first does,
  a spoken prompt's last rows go with it. Across an instruction, that's only if they fit.
- If a verse in bold and its refrain fit on a page, as many of the headings and instructions just
  above them as fit go with them, nearest first, and the rest end the page before. If the two don't
  fit, the verse is the response to what's above it, unless that's a response too.
- If a refrain's last words are the leader's, and a response comes next, they're its prompt. Rule 5
  then comes before rule 9.
- Where they can, headings and instructions stay with what follows, and paragraphs stay whole.
- The only words added to a booklet are page numbers, as "2 / 5", and what `@show` asks for.
- Warnings go in the note and to standard error. They cover files in texts/ that don't end in .txt
  (hidden ones are ignored), and printed lines that look like references in English: a page or hymn
  number, "see" or "repeat" with a place, a cue such as "(Refrain)", "etc.", a response that ends in
  "…", a directive in the middle of a line, a blank such as `{day}` outside a name, and a heading such
  as "Psalm 23" with no words under it. Such a line is still printed as it was supplied.
- A line gets that warning too if it has a name from books.txt, as whole words, and then a digit, with
  only spaces, punctuation or symbols between. So "BCP, #358" does, but "BCP358" is one word. A
  heading with words under it is a credit, and gets no warning for a book.
- So does an instruction that names a psalm, canticle or song by number, if there are no words to say
  between the heading above it and the next. The booklet's start and end count as headings.
- If a slot passes over a name that was made from words and a single `{day}`, `{kind}` or `{season}`,
  each text whose name has those words around something else gets one warning, unless some slot could
  name it. Other texts that are kept for later get none.
- For that, every `@use`, `@optional` and `@refrain` counts, in every order and text, whatever its
  conditions. Each blank may be any of the calendar's days, kinds or seasons, or any weekday or date.
  The other orders are the .txt files in orders/ that aren't hidden. One that has a mistake, or can't
  be read, isn't counted and never stops the booklet.
- Saving replaces the booklet and note for that date and order. If it fails partway there may be no
  booklet, but never one beside the wrong note. `--out` can't be inside texts/.
