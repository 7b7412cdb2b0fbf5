#!/bin/sh
# Runs the built program, $PROGRAM, in an empty folder.
set -eu

mkdir -p church/orders church/texts
printf '[Feasts]\nEaster Day: Easter\n' > church/calendar.txt
printf '[Feasts]\nEaster Day\n' > church/ranking.txt
printf '@use Greeting for {day} | Greeting\n' > church/orders/noon.txt
printf '@text Greeting\nPeace.\n@text Greeting for Easter Day\nChrist is risen.\n' > church/texts/a.txt

"$PROGRAM" church noon 2027-03-28 > easter
grep -qx '  Christ is risen.' easter
"$PROGRAM" church noon 2027-03-29 > monday
grep -qx '  Peace.' monday
