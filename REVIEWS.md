# Reviews

## 2027-01-09, at a4bf833
Two small bugs, and none in `--dated`.

Tried on the built program:
- 3,000 drawn services with refrains, at 16 to 72 points on both papers, dated and not. A separate script
  checked every foot, the page heights, the turns at responses and refrains, that dating changes no word
  and no note, and that the HTML has the preview's words. All held.
- 12,000 drawn orders of odd text, with lists, conditions and nested texts. A quarter made a booklet, the
  rest were refused as mistakes, and none panicked.
- The first and last dates, a leap day, the largest verse number, and a library the size of a Bible with
  3,000 special days, which took 0.6 s for 29,725 dated pages.
- Links, a copied file, a subfolder, UTF-16, bare CRs, `--out` inside the congregation's folder, a full
  output and 30 saves at once. Each was handled or refused.

There was no browser, so the HTML still hasn't been seen in one.

### Bugs, worst first
**1. A supplied text is passed over for a difference in spacing or punctuation.** With these texts:

    @text Isaiah 40:1-11
    Comfort ye.
    @text Reading
    Another reading.

the order `@use Isaiah 40:1 – 11 | Reading` should print "Comfort ye." NOTES.md says that names match
"whatever their capitals, spacing, or style of apostrophe, quotation mark or dash", and rule 3 gives a
slot the first fallback that's supplied. It printed "Another reading.", and exited with 0 and no warning.
The note says that the name isn't supplied. These were passed over in the same way:

| Supplied | In the slot |
|-|-|
| `Psalm 105:1-2, 45b` | `Psalm 105:1-2,45b` |
| `John 3:16` | `John 3: 16` |
| `St. Andrew` | `St.Andrew` |
| `Lord's Prayer` | `Lord´s Prayer`, and with U+0060 or U+2032 |
| `Hymn "Gloria"` | `Hymn «Gloria»` |
| `Isaiah 40:1-11` | `Isaiah 40:1−11`, with U+2212, which a list of verses takes as a dash |

If "spacing" only means runs of spaces, NOTES.md should say so, and the last three rows still stand.

**2. A direction mark is dropped if the words after it begin with `[`.** The order is one line: U+200E and
then `[שמע] Hear, O Israel`. Its row in the saved booklet should have `dir="ltr"`, since NOTES.md says that
a direction mark before the first letter decides, and `[` marks nothing in an order or a text. The row had
`dir="rtl"` and no U+200E, which sets the Hebrew word after the English for an English reader. A backslash
first doesn't help. Likewise `> `, U+200F, `[Cantor] ברכו את` got `ltr`. Both are right with round brackets.

### For the owner to decide
These look deliberate, but could hurt a reader. None gets a warning.
1. **Should a refrain follow each marked verse?** Three `@verse`s with no blank line between them, cited
   as `:1-3` under a `@refrain`, get it once, at the end, and the note says "after 1 verse". README.md's
   Psalm 105 is typed that way. A leader's stanza and then two in bold also get it just once.
2. **Should a mistyped list get a warning?** With a marked text P, `@use P:1; 3 | Other` prints Other. So do
   `1, (2), 3`, `2ff`, `1-2,` and `1-2.`. Only the note shows it.
3. **Should a line of a text that begins with `//` get one?** Some song sheets mark a repeat that way, as in
   `//Cristo vive//`. It's taken for a comment, so it's in neither the booklet nor the note.
4. **Should a span that's empty this year get one?** `School year: first Sunday in September to first
   Saturday in September` doesn't include January 10, 2027. Its ends cross in most years, and then it's empty.
5. **Should a refrain wait for an instruction below its verse?** "For the sick", then `! Silence`, prints
   the refrain before the silence. A litany usually has the silence first.
6. **Which of two refrains should a verse keep?** Take a spoken verse of two rows, an inner refrain of a
   leader's row and a response, and an outer one of two rows, at 60 points. The verse is left alone on its
   page, though it would fit with the inner refrain. Rule 9 has no such exception, but rule 5 counts the
   outer refrain as more of the response.
7. **Is a wrapped foot worth its pages?** This is NOTES.md's open question. `--dated` takes the example for
   2027-09-22 from 13 pages to 14 at 36 points, from 22 to 30 at 48, and from 58 to 112 at 72.
8. **Do you print any very wide characters?** None is counted as more than 1.1 times the type size. So 22
   three-em dashes (U+2E3B) get one row at 20 points, which has room for eight, and rows can't wrap.

## 2027-01-09, a second look, at fd99d0c
Two more small bugs. The code is as it was, so the bugs and questions above still stand.

Tried on the built program, where the first review didn't look:
- 400 drawn date phrases and spans on each of 2,920 days, against a separate model with a library's
  Easters. All agreed. Spans whose ends cross in some years were left out, as they're question 4 above.
- Ties, `--prefer`, odd names in the calendar, misspelled dates and weekdays in conditions, and refrains
  that meet lists, headings and other refrains.
- 4,000 drawn orders at 20 to 72 points, for empty pages, stranded headings, needless splits and turns
  before a response. A response was sometimes split, but only when it didn't fit with its prompt.
- Warnings on 33 ways of writing a reference, and on headings beside slots and conditions.
- Order names with a slash or with HTML in them, Latin-1 files and file names, odd options, and `--out`
  through `..` or onto a file. Each was handled or refused.
- 3,000 conditions on 3,000 days, 15,000 texts with 200 orders, a line of 1 MB, 50,000 responses to one
  prompt, and conditions and texts nested 2,000 deep. None took over half a second.

There's still no browser here, so the HTML hasn't been seen in one.

### Bugs, worst first
**1. A heading that's left with no words gets no warning, unless a blank line comes before the next heading.**
With no text called "Hymn 345", take this order:

    # Hymn 345
    @optional Hymn 345
    # The Collect
    Let us pray.

The booklet has "Hymn 345" with nothing under it, so the reader has to look it up. NOTES.md promises a
warning for 'a heading such as "Psalm 23" with no words under it'. The program exited with 0, and gave no
warning in the note or on standard error. With a blank line above `# The Collect` it does warn, though the
saved HTML is byte for byte the same.

The same goes for a book. With `BCP` in books.txt, this gets no warning on 2027-01-10, a Sunday:

    # The Creed, BCP 358
    @if weekday is Monday
    I believe.
    @end
    # The Collect
    Let us pray.

Two headings with no line at all between them get none either, but those could be a title and its subtitle.

**2. A supplied text is passed over for a difference in Turkish or Greek capitals.** With the texts `İlahi`
and `Other`, the order `@use İLAHİ | Other` should print the first, since NOTES.md says that names match
"whatever their capitals". It printed Other, and exited with 0 and no warning. The note says that "İLAHİ"
isn't supplied. `ΨΑΛΜΟΣ` misses `Ψαλμός` in the same way, though Greek in capitals is written without accents.

### For the owner to decide
These look deliberate, but could hurt a reader. None gets a warning.
1. **Should an `@optional` that isn't supplied still end a paragraph?** Under a `@refrain`, take the three
   lines "For the church,", `@optional Petition for {weekday}` and "For the sick,". On a day that has a
   petition, each of the three gets the refrain. On other days the two run together, and "For the church,"
   loses its response. Blank lines around the slot keep them apart.
2. **Should a heading just above a `@verse` go with that verse?** It goes with the verse before. Type Psalm
   119 with `# Aleph` at the top, `# Beth` above `@verse 9` and `# Gimel` above `@verse 17`. Citing the
   verses between those two then prints them under "Aleph", and ends with "Gimel".
3. **Should more cues get a warning?** README.md says that some are missed. `(Refrain)` and `(Refrain x2)` get
   one, but these don't: `(Refrain 2)`, `Chorus 1`, `Antiphon 1`, `Holy (×3)`, `Holy (x4)`, `Lord have mercy
   (3 times)`, `! Repeat after each verse`, `> Our Father . . .` and `> “Our Father…”`.
4. **Do you print in another alphabet?** README.md says that its widths are high guesses. The harm starts
   below the 48 points that it mentions: at 36, `> Господи, помилуй. Преблагословенная Владычице.` has
   one row that ends with "Пребла" and the next with "гословенная", and no hyphen.

## Since those reviews
All four bugs are fixed. A span that's empty this year now gets a warning, and an `@optional` always ends
a paragraph. The owner settled the other questions as the program stands.
