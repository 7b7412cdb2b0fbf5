# Reviews

## 2027-01-09, at a4bf833
Two small bugs, and none in `--dated`.

Tried on the built program:
- 3,000 drawn services with refrains, at 16 to 72 points on both papers, dated and not. A separate script
  checked every foot, the page heights, the turns at responses and refrains, that dating changes no word
  and no note, and that the HTML has the preview's words. All held.
- 12,000 drawn orders of odd text, with lists, conditions and nested texts. A quarter made a booklet, the
  rest were refused as mistakes, and none panicked.
- The first and last dates, a leap day, the largest verse number, and a library the size of a Bible with
  3,000 special days, which took 0.6 s for 29,725 dated pages.
- Links, a copied file, a subfolder, UTF-16, bare CRs, `--out` inside the congregation's folder, a full
  output and 30 saves at once. Each was handled or refused.

There was no browser, so the HTML still hasn't been seen in one.

### Bugs, worst first
**1. A supplied text is passed over for a difference in spacing or punctuation.** With these texts:

    @text Isaiah 40:1-11
    Comfort ye.
    @text Reading
    Another reading.

the order `@use Isaiah 40:1 – 11 | Reading` should print "Comfort ye." NOTES.md says that names match
"whatever their capitals, spacing, or style of apostrophe, quotation mark or dash", and rule 3 gives a
slot the first fallback that's supplied. It printed "Another reading.", and exited with 0 and no warning.
The note says that the name isn't supplied. These were passed over in the same way:

| Supplied | In the slot |
|-|-|
| `Psalm 105:1-2, 45b` | `Psalm 105:1-2,45b` |
| `John 3:16` | `John 3: 16` |
| `St. Andrew` | `St.Andrew` |
| `Lord's Prayer` | `Lord´s Prayer`, and with U+0060 or U+2032 |
| `Hymn "Gloria"` | `Hymn «Gloria»` |
| `Isaiah 40:1-11` | `Isaiah 40:1−11`, with U+2212, which a list of verses takes as a dash |

If "spacing" only means runs of spaces, NOTES.md should say so, and the last three rows still stand.

**2. A direction mark is dropped if the words after it begin with `[`.** The order is one line: U+200E and
then `[שמע] Hear, O Israel`. Its row in the saved booklet should have `dir="ltr"`, since NOTES.md says that
a direction mark before the first letter decides, and `[` marks nothing in an order or a text. The row had
`dir="rtl"` and no U+200E, which sets the Hebrew word after the English for an English reader. A backslash
first doesn't help. Likewise `> `, U+200F, `[Cantor] ברכו את` got `ltr`. Both are right with round brackets.

### For the owner to decide
These look deliberate, but could hurt a reader. None gets a warning.
1. **Should a refrain follow each marked verse?** Three `@verse`s with no blank line between them, cited
   as `:1-3` under a `@refrain`, get it once, at the end, and the note says "after 1 verse". README.md's
   Psalm 105 is typed that way. A leader's stanza and then two in bold also get it just once.
2. **Should a mistyped list get a warning?** With a marked text P, `@use P:1; 3 | Other` prints Other. So do
   `1, (2), 3`, `2ff`, `1-2,` and `1-2.`. Only the note shows it.
3. **Should a line of a text that begins with `//` get one?** Some song sheets mark a repeat that way, as in
   `//Cristo vive//`. It's taken for a comment, so it's in neither the booklet nor the note.
4. **Should a span that's empty this year get one?** `School year: first Sunday in September to first
   Saturday in September` doesn't include January 10, 2027. Its ends cross in most years, and then it's empty.
5. **Should a refrain wait for an instruction below its verse?** "For the sick", then `! Silence`, prints
   the refrain before the silence. A litany usually has the silence first.
6. **Which of two refrains should a verse keep?** Take a spoken verse of two rows, an inner refrain of a
   leader's row and a response, and an outer one of two rows, at 60 points. The verse is left alone on its
   page, though it would fit with the inner refrain. Rule 9 has no such exception, but rule 5 counts the
   outer refrain as more of the response.
7. **Is a wrapped foot worth its pages?** This is NOTES.md's open question. `--dated` takes the example for
   2027-09-22 from 13 pages to 14 at 36 points, from 22 to 30 at 48, and from 58 to 112 at 72.
8. **Do you print any very wide characters?** None is counted as more than 1.1 times the type size. So 22
   three-em dashes (U+2E3B) get one row at 20 points, which has room for eight, and rows can't wrap.
