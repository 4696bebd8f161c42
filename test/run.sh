#!/bin/sh
# Runs the built program, $PROGRAM, on the odd things that a real folder can hold.
set -eu
export XDG_CONFIG_HOME="$PWD/config"

mkdir -p box/scans elsewhere
echo 'invoices 101 to 108' > list
echo x > 'box/inv 101.pdf'
: > 'box/inv 102.pdf'
ln -s gone.pdf 'box/inv 103.pdf'
ln -s 'inv 104.pdf' 'box/inv 104.pdf'
mkfifo 'box/inv 105.pdf'
echo x > elsewhere/a.pdf
ln -s ../elsewhere/a.pdf 'box/inv 106.pdf'
echo x > "box/inv 107 $(printf '\377').pdf"
ln -s .. box/scans/up
ln -s /no/such/file 'box/inv 108.pdf'
ln -s box shortcut

cat > expected <<'END'
8 expected: 2 confirmed, 0 doubtful, 6 to request

Confirmed
  invoice 101  inv 101.pdf
  invoice 107  inv 107 �.pdf

Unusable
  inv 102.pdf  it's empty
  inv 103.pdf  it's a broken link
  inv 104.pdf  it's a link that goes round in a loop
  inv 105.pdf  it isn't a regular file
  inv 106.pdf  it's a link to somewhere outside the folder
  inv 108.pdf  it's a link to somewhere outside the folder
  scans/up     it's a link to a folder

To request
  invoice 102
  invoice 103
  invoice 104
  invoice 105
  invoice 106
  invoice 108
END

for folder in box box/ shortcut "$PWD/box"; do
  code=0
  "$PROGRAM" list "$folder" > out 2>&1 || code=$?
  diff expected out
  [ "$code" = 1 ]
done

# The desk's abbreviations are found in either of their usual places.
mkdir -p config/covercheck home/.config/covercheck
echo 'rg = invoice' > config/covercheck/abbreviations.txt
echo 'fac = invoice' > home/.config/covercheck/abbreviations.txt
echo 'rg 101' | "$PROGRAM" - box > out
echo 'fac 101' | env -u XDG_CONFIG_HOME HOME="$PWD/home" "$PROGRAM" - box > out

# The decisions may come from a pipe, or be in the folder as a link to a file elsewhere.
mkdir small
echo x > small/scan.pdf
echo 'invoice 101' > one
echo 'accept invoice 101 = scan.pdf [2 bytes]' > elsewhere/decisions
cat elsewhere/decisions | "$PROGRAM" --decisions /dev/stdin one small > expected
ln -s ../elsewhere/decisions small/decisions
"$PROGRAM" --decisions small/decisions one small > out 2>&1
diff expected out

# The clerk's round, from a file of decisions that doesn't exist yet, with names that aren't UTF-8
# and so print alike.
mkdir round
echo x > "round/PL $(printf '\344') draft.pdf"
echo x > "round/PL $(printf '\366') draft.pdf"
echo 'two packing lists' > two
"$PROGRAM" --questions --decisions round/decisions two round >> round/decisions || [ $? = 1 ]
sed -i 's/^?/accept/' round/decisions
"$PROGRAM" --decisions round/decisions two round > out
[ "$(head -n 1 out)" = '2 expected: 0 confirmed, 0 doubtful, 0 to request, 2 accepted' ]

# A report that can't be written is an error.
code=0
"$PROGRAM" list box > /dev/full 2> err || code=$?
[ "$code" = 2 ]
grep -q 'the report is incomplete' err

# A later version that's a broken link may point anywhere.
mkdir versions
echo 'invoice 101' > list
echo x > 'versions/inv 101.pdf'
for target in gone.pdf /no/such/file; do
  ln -sf "$target" 'versions/inv 101 v2.pdf'
  "$PROGRAM" list versions > out || [ $? = 1 ]
  grep -q 'a later version is unusable: inv 101 v2.pdf$' out
done
