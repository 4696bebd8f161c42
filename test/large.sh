#!/bin/sh
# Runs the built program, $PROGRAM, on the longest range and the largest count that a line can give,
# with files that could each answer any of those items.
set -eu
export XDG_CONFIG_HOME="$PWD/config"

mkdir -p box/Invoices
printf 'invoices 1000 to 1999 and 999 packing lists\nB/L 5000-5999\nB/Ls 7000-7999\n' > list
for number in $(seq 1000 1999); do
  echo x > "box/Invoices/scan0$number.pdf"
  echo x > "box/PL $number.pdf"
done
echo x > 'box/BL 7000 to 7999.pdf'

"$PROGRAM" list box > out || [ $? = 1 ]
[ "$(head -n 1 out)" = '3000 expected: 1999 confirmed, 1000 doubtful, 1 to request' ]

# The longest range with companions, where half of the invoices came twice and the rest not at all.
mkdir spares
printf 'invoices 1000 to 1999, 4500 kg, each with packing list\none COO per packing list\n' > list
for number in $(seq 1000 1499); do
  echo x > "spares/inv $number.pdf"
  echo x > "spares/inv $number.xlsx"
done

"$PROGRAM" list spares > out || [ $? = 1 ]
[ "$(head -n 1 out)" = '3000 expected: 500 confirmed, 0 doubtful, 2500 to request' ]

# The longest range, where items without numbers and files without kinds compete for every match,
# and each invoice has a second name.
mkdir rivals
printf 'invoices 1000 to 1999\n999 invoices\n' > list
for number in $(seq 1000 1999); do
  echo x > "rivals/inv $number.pdf"
  echo x > "rivals/$number.pdf"
  ln -s "inv $number.pdf" "rivals/copy of inv $number.pdf"
done

"$PROGRAM" list rivals > out || [ $? = 1 ]
[ "$(head -n 1 out)" = '1999 expected: 1000 confirmed, 0 doubtful, 999 to request' ]

# The longest range from two suppliers, of which only Bolt's came. Each of its invoices came twice,
# and with a packing list that's named after it.
mkdir -p suppliers/Bolt
printf 'Acme invoices 1000 to 1999\nBolt invoices 1000 to 1999, each with packing list\n' > list
for number in $(seq 1000 1999); do
  echo x > "suppliers/Bolt/inv $number.pdf"
  echo x > "suppliers/Bolt/inv $number (1).pdf"
  echo x > "suppliers/Bolt/INV${number}_PL.pdf"
done

"$PROGRAM" list suppliers > out || [ $? = 1 ]
[ "$(head -n 1 out)" = '3000 expected: 1000 confirmed, 1000 doubtful, 1000 to request' ]

# The longest range and the largest count, with three versions of each invoice, and every version
# that one packing list can have.
mkdir versions
printf 'invoices 1000 to 1999 and 999 packing lists\n' > list
for number in $(seq 1000 1999); do
  for mark in '' ' v2' '_rev10'; do echo x > "versions/inv $number$mark.pdf"; done
done
for number in $(seq 0 99); do echo x > "versions/PL v$number.pdf"; done

"$PROGRAM" list versions > out || [ $? = 1 ]
[ "$(head -n 1 out)" = '1999 expected: 1001 confirmed, 0 doubtful, 998 to request' ]
[ "$(grep -c 'replaced by inv ...._rev10.pdf$' out)" = 2000 ]
[ "$(grep -c 'replaced by PL v99.pdf$' out)" = 99 ]

# A later version of each of those invoices came empty.
for number in $(seq 1000 1999); do : > "versions/inv $number v11.pdf"; done
"$PROGRAM" list versions > out || [ $? = 1 ]
[ "$(head -n 1 out)" = '1999 expected: 1 confirmed, 1000 doubtful, 998 to request' ]
[ "$(grep -c 'a later version is unusable: inv .... v11.pdf$' out)" = 1000 ]

# As many documents on one line, as sentences, between slashes, and with their abbreviation.
mkdir nothing
{
  seq -f 'B/L %g to follow.' -s ' ' 3000 3999
  echo "delivery notes $(seq -f '%g dated 5 Jan' -s ' / ' 4000 4999)"
  echo "invoices: $(seq -f 'INV-%g' -s ', ' 5000 5999)"
  echo 'COOs 6000 to 6999, all signed except 6001 to 6998'
} > list
"$PROGRAM" list nothing > out || [ $? = 1 ]
[ "$(head -n 1 out)" = '3002 expected: 0 confirmed, 0 doubtful, 3002 to request' ]
[ "$(grep -c 'CHECK' out)" = 40 ]

# A decision for each of the most documents that two files can hold, and then one too many.
mkdir combined
printf 'invoices 1000 to 1999\n999 packing lists\nan invoice\n' > list
echo x > 'combined/inv 1000 to 1999 draft.pdf'
echo x > 'combined/999 packing lists.pdf'
"$PROGRAM" --questions list combined > questions || [ $? = 1 ]
sed 's/^?/accept/' questions > decisions
echo 'accept invoice = inv 1000 to 1999 draft.pdf' >> decisions
"$PROGRAM" --decisions decisions list combined > out || [ $? = 1 ]
[ "$(head -n 1 out)" = '2000 expected: 0 confirmed, 0 doubtful, 1 to request, 1999 accepted' ]
grep -q 'line 2000: CHECK: it conflicts with an earlier line' out

# A decision for every file in the first folder, and a waiver for the largest count.
printf 'invoices 1000 to 1999 and 999 packing lists\n' > list
for number in $(seq 1 999); do
  echo "accept invoice $((number + 1000)) = Invoices/scan0$((2000 - number)).pdf"
  echo "reject packing list ($number of 999) = PL $((number + 1000)).pdf"
  echo "waive packing list ($number of 999)"
done > decisions
"$PROGRAM" --decisions decisions list box > out || [ $? = 1 ]
[ "$(head -n 1 out)" = '1999 expected: 1 confirmed, 1 doubtful, 0 to request, 999 accepted, 998 waived' ]
