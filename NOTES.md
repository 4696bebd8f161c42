# Notes

## Rules that must always hold
These hold whatever the clerk decides, unless they say otherwise.

1. A file whose reference number differs from the list's is never shown as confirmed.
2. One file answers several items only when its name says so.
3. An empty file or a broken link never answers anything.
4. Every document that the list expects is in the report exactly once.
5. No line of the list and no file in the folder is dropped without a word. A replaced file is shown
   with the file that replaced it.
6. A sure match is never given up to make room for guesses. A file with exactly the listed kind and
   number in the name that it goes by, and nothing against it, is confirmed or is a spare, unless a
   decision about that file or that document says otherwise.
7. A file that plainly is one listed document never keeps another number off the list of what to
   request, unless the clerk accepts it for that number.
8. A path with a warning word is never confirmed, unless the list says that word too.
9. A copy or an older version never adds to what's confirmed: with its original or its later version,
   it never confirms two documents where that file alone confirms one.
10. A file is never confirmed beside a later version that's empty, broken or partly downloaded.
11. Every decision is either obeyed or gets a CHECK, and none puts under Confirmed a file whose name
    wouldn't confirm that document.
12. A line from `--questions` works once its `?` is changed to accept or reject, unless another line
    decides the opposite for that pair.
13. Sentences that each name a known kind expect the same documents on one line as on several.
14. The check changes nothing on the disk.

## Lines and sentences
- A line's or a sentence's own number, as in "2.", is left out. So is a line's "2)", "2:" or "2-". With
  no mark after it, it's a count.
- A line that starts with a number such as INV-4410 and names another kind only continues a heading.
  It continues no run that ends with an exception or a "per".
- A line of nothing but a date or a weight doesn't end the run of bare numbers above it.
- A sentence that only refers to a known kind, as "Payment for invoice 4410" does, names it too. The
  words before a line's first such sentence are a line of their own.
- Each sentence that describes a numbered document gets its own CHECK, as does the one in "each with
  packing list. Test report".

## Whose a number is
- "Packing list for invoice 4410" expects packing list 4410, and no invoice. "Certified copy of
  invoice 4410" expects the invoice.
- "Packing lists for invoices INV-4410, INV-4411" expects no invoice. After "for invoice" in the
  singular, a second such number is an expected invoice's.
- "Invoices 4410 (PO 7788), 4411" expects both invoices, and the order too. Without the brackets, the
  second number has to follow closely on the first.
- "Invoice and packing list 4410" gives both the number. No other two kinds share one.
- Dates, amounts, versions, "2 copies" and "3 originals" add no documents. Copies are counted in one
  or two digits, so "invoice 103 originals" is invoice 103. "Invoices 11, 12 originals" are two.
- What looks like a date is a number if another has its form, as in "invoices 20270100, 20270101".
- An amount needs its currency in front, or else cents: "4410, 1200 USD" is two numbers.
- "Without prices", "excl. VAT" and "cartons 101-150" describe one document, on the list and in a name.
  So does a range of pallets, boxes, items or pages. But "packing lists for pallets 1 to 3" are three.
- In the CHECK for a number that's close to an expected one, ";", "&" and "+" set a year apart from
  its date as a comma does. Numbers of several parts are close if only one part differs, as in 4410/27
  and 4411/27. If the letters differ too, the CHECK gives just the digits.

## Ranges, counts and repeats
- A later range may be shortened at both ends, as in "4410, 11-14".
- In a range, an arrow or "--" is read as a spaced dash, and "up to and including" as "to". A range
  may wrap onto the next line. One that's interrupted, as in "4410 (Acme) to 4416", gets a CHECK.
- What follows "except" or "but not" is read as its run is. So "4410-4416 except 4410-4411" has two
  ranges, while "2027-041 to 2027-045 except 2027-043" leaves out one number.
- "x2" and "(2)" count the kind before them, if it has no count yet. "Two (2)" is one count.
- A repeated document keeps its first title and place, and counts once toward its line's count. So
  "invoice 10", "invoice 10 (Acme)" and "invoice 10 (Bolt)" are "invoice 10", which is Acme's, and
  "invoice 10 (Bolt)".
- A later mention that says draft, cancelled or the like doesn't confirm a file that says so.

## One document for each of several others
- "Each with" refers to the run of one kind just before it, on the lines above if it starts its line.
  After containers or pallets, or a lone document that follows others, it gets a CHECK instead.
- "Each with packing list and COO" asks for both each time. After that or "per invoice", "except 4411"
  leaves one out, with no CHECK.
- If only some invoices have numbers, "one packing list per invoice" adds theirs, with a CHECK.
- Such a packing list takes its invoice's description only if two invoices share the number.
- "Per courier", "per email" and "per contract 7788" don't ask for one document each.

## Reading the folder
- The list, a file that `--abbreviations` names and the file of decisions are left out if they're in
  the folder. The last is left out even if it's empty or hidden.
- A hidden folder is reported once, and isn't entered. A link that leaves the folder isn't followed,
  even to see if it's broken.
- A file with several names, by links, goes by the one that would confirm the most items, and then by
  the one that gives the most listed documents. A pair that the decisions rule out counts as no match.
- A kind that's named twice with no number at all is one document, unless each is followed by
  different words, as in "PL Hamburg and PL Oslo". The 01 in "01 packing list" isn't its number. A
  count, as in "PL 4410 + 2 PLs", hints at further ones.
- A further number in a name without a kind counts as listed if that's for its folder's kind, or for
  any unknown kind. With no such folder, it's the kind that the first number is listed for. In "PL for
  invoices 4410, 99812", it may be listed for either kind.
- An ETA or a weight in a name is left out as on the list. But "inv 4410 KG" keeps its number if
  that's listed, and is over three digits long.

## Copies and versions
- A copy's reason gives the original's path. Names are in byte order, so PL.XLS is before PL.pdf.
- A copy of an older version, such as "PL v1 (1).pdf", counts as a copy, and isn't replaced.
- A mark takes all the spaces, hyphens and underscores before it, and a name has only one. So "PL v1
  rev2" is no version of "PL v1". Even v0 is later than no mark, and v02 ties with v2.
- A later version, usable or not, counts against a file under all of its names, unless the file also
  has a usable name that's as late. Each name of a replaced file is an extra that says so.
- An unusable later version is no reason against an older version that's accepted. A file that's
  doubtful only for one goes before a draft or a copy.
- A name whose mark is a listed document's number replaces older ones. It's only replaced by a name
  with a further mark, as "inv V12" is by "inv V12 rev2".

## Matching
- An item without a number takes any file of its kind, even a spare copy of a listed document, but
  never one that another item would confirm by number. The match is doubtful if the path lacks a word
  that describes the item, such as Hamburg.
- One slip in a kind's name of seven letters or more doesn't make a match doubtful.
- A warning word counts even as "draft2" or "2 drafts".
- "Invoice 4410 proforma" and "Proforma/invoice 4410" name a related kind, and are doubtful for the
  invoice. "Invoice 4410 PI 77" isn't, since each kind has its own number.
- 4410_CI_PL is read as INV4410_PL is. Of three kinds, the last that needs the file gets it.
- In telling two suppliers' documents apart, unknown kinds count as one if they share a word.

## The clerk's decisions
- The words accept, reject and waive are in lower case, and the `=` has a space on each side. Other
  spaces around a line, a title or a path are ignored, unless a file's name has them.
- A title or a path may have " = " in it, and a name may end like a size. The line is then read so
  that it names an expected document and a usable file.
- Names that print alike, with � for what can't be shown, are told apart by their sizes. If those
  are alike too, an accept takes one of the files, and a reject covers all.
- A repeated line is no conflict. A repeated accept takes another document with that title if the
  file can answer it too, and a repeated waive waives another.
- An accept for "(1 of 2)" and a rejection for "(2 of 2)" are both obeyed in either order, whatever
  the file's name. Accepting and rejecting a file for one title is a conflict.
- A rejection doesn't cover an unnumbered document with another count, or with none.
- A file that's rejected for its own number isn't offered as a slip of another.
- If a file confirms one document and is doubtful for another with the same title, an accept settles
  the doubtful one.
- A waive takes the first document with its title that nothing answers. It doesn't steer the match,
  so waiving "packing list (1 of 2)" does nothing if a file answers that one.
- A file that's accepted for a near number gives "the file's number is" as its reason, even if its
  own number is listed too.
- An accepted document takes the one in a combined name that leaves the best match overall, and
  another listed number only if it has to. So if another document needs the one that would confirm
  it, it may be shown as accepted instead.
- An accepted file with several names goes by one that fits all of its accepted documents, and
  confirms the most of them. If none fits, it goes by the name in the decision.
- A combined file that's rejected for one of its numbers "also holds" that one, under Extras. A file
  that's accepted though its name doesn't match has no such line.
