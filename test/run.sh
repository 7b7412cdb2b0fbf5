#!/bin/sh
# Makes the example's booklet for every day of 2027 with the built program, $PROGRAM.
set -eu
example="$(dirname "$0")/../example"

for month in 01 02 03 04 05 06 07 08 09 10 11 12; do
  case $month in 02) days=28 ;; 04 | 06 | 09 | 11) days=30 ;; *) days=31 ;; esac
  for day in $(seq -w 1 $days); do
    date="2027-$month-$day"
    "$PROGRAM" "$example" morning "$date" > "$date" 2>> errors || echo "$date $?" >> refused
  done
done

# The year has one tie, and no other problem or warning.
test "$(cat refused)" = '2027-10-28 4'
test "$(wc -l < errors)" -eq 1

grep -q 'It outranks The Annunciation' 2027-03-25
test "$(grep -cx '> The Lord is risen indeed.' 2027-03-28)" -eq 4
grep -q 'Used "Collect for Apostles"' 2027-11-30
test "$(grep -L 'Praise ye the Lord' 2027-* | wc -l)" -eq 47  # the 46 days of Lent, and the tie

"$PROGRAM" "$example" morning 2027-10-28 --prefer 'Dedication Festival' --out booklets
grep -q '<span>Dedication Festival</span>' booklets/2027-10-28-morning.html
grep -q 'It ties with Saint Simon and Saint Jude' booklets/2027-10-28-morning-note.txt

# Nothing that's among the other orders stops the booklet, but a list of books has to be readable.
cp -R "$example" church
printf '@text Collect for St Andrew\nGive us grace.\n' > church/texts/misnamed.txt
mkfifo church/orders/pipe.txt
ln -s nowhere church/orders/broken.txt
"$PROGRAM" church morning 2027-11-30 > /dev/null 2> warned
grep -q 'no slot can name this text: Collect for St Andrew' warned

ln -s nowhere church/books.txt
code=0
"$PROGRAM" church morning 2027-11-30 > /dev/null 2> unread || code=$?
test $code -eq 2

# Output that's lost is exit code 3, whether it's the preview or the names of the saved files.
if [ -w /dev/full ]; then
  for options in '' '--out booklets'; do
    code=0
    "$PROGRAM" "$example" morning 2027-03-25 $options > /dev/full 2> lost || code=$?
    test $code -eq 3
  done
fi
