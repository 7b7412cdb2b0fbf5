# Notes

## Open questions about the spec
- **What should follow a tie?** The spec says only that it's reported. Here no booklet is made until
  the volunteer names one of the tied days with `--prefer`, since a guess would get printed and posted.
- **Is an outranked day moved to another date?** Traditions differ, so it isn't. The note lists it as
  outranked, and the congregation can add the new date to its calendar.
- **What if a supplied text itself says "see page 12"?** Two rules collide. Word for word wins: the
  line is printed as supplied, and the volunteer is warned.

## Rules that must always hold
1. Our texts are printed word for word: nothing is dropped, added, changed or put out of order.
2. I never have to look anything up. Every slot is filled and every refrain is written out, or else
   there's no booklet.
3. A slot gets the first of its fallbacks that we have supplied.
4. When special days coincide, the one that we rank highest is kept. A tie is reported, and never
   settled for us.
5. I never turn the page between a prompt and its response, if both fit on one page.
6. The print is always large, and never runs off the page.
7. The note tells the truth about why each text was chosen.
