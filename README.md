# covercheck

A shipper sends a freight forwarder a folder of documents and a hand-typed list of them. covercheck
tells the clerk which of the listed documents came, which matches are doubtful, which files are extra
and what to request. It allows for abbreviations, number ranges and typing slips. It goes by the names
of the files and their folders, and never reads a file's contents.

## Checking a shipment

Build the program with `stet release -o out/covercheck`, and put `out` on your PATH. Then give it a
list and a folder. This example makes a small folder, and reads the list from standard input:

```sh
mkdir -p shipment/Invoices
for name in Invoices/4410 inv_4411-4412 INV4431 "pakcing list" menu; do
  echo scan > "shipment/$name.pdf"
done
touch "shipment/inv 4414.pdf"
echo "invoices 4410 to 4414 and two packing lists" | covercheck - shipment
```

```text
7 expected: 4 confirmed, 1 doubtful, 2 to request

Confirmed
  invoice 4410           Invoices/4410.pdf
  invoice 4411           inv_4411-4412.pdf
  invoice 4412           inv_4411-4412.pdf
  packing list (1 of 2)  pakcing list.pdf

Doubtful
  invoice 4413  INV4431.pdf
                - the file's number is 4431: two digits are swapped

Extras
  menu.pdf

Unusable
  inv 4414.pdf  it's empty

To request
  invoice 4414
  packing list (2 of 2)
```

The exit code is 0 if everything is settled, 1 if there is something to check or request, and 2 on an
error. A line that is marked CHECK needs a look, since the list may expect more than the report shows.

## What's proved, and what's only tested

**Reading the list and the names is only tested.** A document that is misread can be left out or
wrongly confirmed with no CHECK, and the [known limits](#known-limits) give such cases. Finding the
files, choosing the best overall match and printing the report are only tested too.

These rules are proved, for the list and the names as they were read:
- Every expected document goes into exactly one section of the report.
- A name with a differing reference number never confirms a document.
- Empty files and broken links answer nothing.
- A name with a warning word such as "draft" confirms nothing, unless the list says that word too.
- An older version of a file confirms nothing, and a file and its copy never both confirm.
- Nothing is accepted or waived unless the clerk says so.
- The exit code is only 0 if nothing is doubtful, nothing is to be requested and there is no CHECK.
- The program changes no file.

Three more are checked on every run, which stops if one is broken. One file answers several documents
only when its name says so. An exact match is never given up for a guess. An accept is obeyed or gets
a CHECK. [The last section](#the-proofs-and-tests-in-detail) has each rule's exact terms and exceptions.

The rest of this page is for looking things up: [the command](#the-command),
[settling doubts](#settling-doubts), [the desk's abbreviations](#the-desks-abbreviations),
[the list](#how-the-list-is-read), [the files](#how-the-files-are-read),
[matching](#how-files-are-matched) and [known limits](#known-limits). [NOTES.md](NOTES.md) has the
finer rules, and [AGENTS.md](AGENTS.md) has a map of the code.

## The command

    covercheck [--abbreviations FILE] [--decisions FILE] [--requests | --questions] LIST FOLDER

LIST is a file of UTF-8 text, or `-` for standard input. A list with no documents is an error.
`--requests` prints only what to ask the shipper for, which leaves out the doubtful matches. The other
options are explained in the next two sections.

The report's section "About the list" names each line that was skipped or was unclear. A CHECK there
makes the exit code 1, but extras and unusable files alone don't.

## Settling doubts

The clerk can settle doubts in a file of decisions. Take this shipment:

```sh
mkdir box
for name in "inv 4410" INV4421 "BL 7701 draft" "Form E"; do echo scan > "box/$name.pdf"; done
echo "invoices 4410 and 4412, B/L 7701, certificate of origin, insurance certificate" > list.txt
```

**1. Ask for the questions.** Each doubtful match adds a line to the file, which may be in the folder.
If the file already has decisions, its last line needs a line end before `>>` adds to it. Otherwise
the first question is joined to that line, and spoils it.

```sh
covercheck --questions --decisions decisions.txt list.txt box >> decisions.txt
```

```text
? invoice 4412 = INV4421.pdf [5 bytes]
? bill of lading 7701 = BL 7701 draft.pdf [5 bytes]
```

**2. Open each of those files, and change its `?` to accept or reject.** Add any other decisions, with
titles and paths as the report prints them. The size may be left out. Blank lines are skipped, and so
are those that start with `#` or `?`.

```text
accept invoice 4412 = INV4421.pdf [5 bytes]
reject bill of lading 7701 = BL 7701 draft.pdf [5 bytes]
# Form E was under Extras, and the buyer insures.
accept certificate of origin = Form E.pdf
waive insurance certificate
```

**3. Check again,** with `covercheck --decisions decisions.txt list.txt box`. The rest is matched
afresh, which may raise new doubts. If so, go back to step 1.

```text
5 expected: 1 confirmed, 0 doubtful, 1 to request, 2 accepted, 1 waived

Confirmed
  invoice 4410  inv 4410.pdf

Doubtful, but accepted
  invoice 4412           INV4421.pdf
                         - the file's number is 4421: two digits are swapped
  certificate of origin  Form E.pdf
                         - the name doesn't match

Waived
  insurance certificate

Extras
  BL 7701 draft.pdf

To request
  bill of lading 7701
```

**4. Request what's missing.** With `--requests` added, that prints just "bill of lading 7701". Once
"BL 7701.pdf" is in the folder, the check exits with 0.

Decisions outrank names, even a sure match, and one on a file covers all its names by links.
- **Accept** makes the file answer the document. It's only under Confirmed if its name would confirm
  it. No file answers more documents than its name allows, or more than one if it doesn't match.
- **Reject** keeps the file from answering the document, though it may answer others. A rejection for
  "packing list (1 of 2)" covers "(2 of 2)" too, unless the file is accepted for that one. So if "2
  packing lists.pdf" holds only one, accept it for "(1 of 2)" and reject it for "(2 of 2)".
- **Waive** keeps a document from being requested. It's still matched as usual.
- Where documents share a title, an accept or a waive takes one of them, and a reject covers all.

A line of any other form is an error. A decision that can't be obeyed is left out, and gets a CHECK
under "About the decisions", which makes the exit code 1. That happens if no such document is
expected, no usable file has that path, the file's size has changed, or it conflicts with an earlier
line.

## The desk's abbreviations

The usual ones are built in, from [src/kinds.txt](src/kinds.txt). Put the desk's own in
`~/.config/covercheck/abbreviations.txt` (or under `$XDG_CONFIG_HOME`), or name a file with
`--abbreviations`. They apply to the list and to file names, and replace built-in ones. Plurals are
understood. Case, spaces and punctuation don't matter, so avoid one whose letters spell a common word.

```text
# abbreviations = kind of document
rg, rechnung = invoice
loi = letter of indemnity
```

## How the list is read

### Lines and sentences
The list's everyday words, such as "to", "and" and "two", and its months have to be English. A line can
name several kinds of document, and a line of bare numbers continues the one above. A document is
expected whatever is said of it, even "to follow", "cancelled" or "not required".

Words that name no known kind are expected as a document in those words, with a remark. Greetings,
headings and signatures are skipped, with a remark.

After a full stop, "!" or "?" and a space, a sentence that names a known kind is read as if it began a
new line. Remarks keep the real line's number.
- The stop of an abbreviation ends no sentence. [src/english.stet](src/english.stet) lists them, and
  initials such as "e.g." and "J. Smith" count too. Any other, as in "Electr. B/L", ends one.
- After "Jan.", "pcs." or a kind such as "P.O.", it depends on what follows. The sentence goes on with
  the rest of a date, the kind's number, or a word such as "and" or "for" in lower case.
- The space has to come straight after the stop, as it doesn't in "(to follow.) Invoice 4410". A stop
  in brackets ends nothing if they close before a kind is named.

Only a comma, "and" or the like, or a new line, sets an unknown kind apart. So "Invoice 4410. Test
report" is one document with a description, and gets a CHECK. That takes a number before the stop and
a space after it. A harmless description gets a CHECK too, as in "4410 Acme Ltd. Hamburg". The stops
in "excl. VAT", in "Co. Ltd" and within a description in brackets don't count.

### Numbers and ranges
A range can be written as "4410 to 4416" or "4410 to 16", and "except 4413" leaves a number out. The
form "4410-4416" is a range after a plural, or if it has at most 100 numbers of three digits or more.
Otherwise it's one number, as 2027-0041 is. A range of over 1,000 numbers, or a backward one, is taken
for a slip. Only its ends are then expected, with a CHECK.

**Hyphens.** "Invoices 2027-041 and 2027-042" are two numbers, since they're in one run and share the
part before the hyphen. So are "invoices 10-12, 10-15". A run is the numbers that follow a kind. It
goes on over lines of bare numbers, and ends where a kind is named, even the same one, unless that
only starts a number.
- A number that's alone in starting that way may be a range, as "invoices 2027-041" and "insurance
  2026-2027" are. "PL containers 1 to 3" is a range too.
- Such numbers can't be shortened, so the last in "2027-041, 2027-042 and 43" is read as 2043.

**Slashes and dashes.** Between a description or a date and the next number, a slash or a dash with a
space on each side is a comma, as in "invoices 4410 for Acme / 4411 for Bolt". It isn't one after an
amount, a weight or another document's number, as in "4410 for PO 77 / 4411", or in a file's name.

**Abbreviations in numbers.** In a kind's run, its own abbreviation or name counts for nothing if it's
joined to a number directly or by a hyphen. So "three invoices: INV-4410, INV-4411, INV4412" are three,
and a line of such numbers continues the one above, whose line number its remarks then have.
- With a space or a slash, as in "INV 4411" or "INV/4411", it names the kind anew. A count before it
  then asks for more documents.
- Such a number is expected even where a bare one would be in doubt, as in "INV-4410 for Acme,
  INV-9000 for Bolt" and "INV-4412 replaces INV-4410".

**Numbers that aren't expected.** If a line gives a number of four digits or more and doesn't expect
it, but expects one within 20 of it, that number gets a CHECK, once. So does 4411 in "invoices 4410 to
4412, all signed except 4411", and even an amount or a weight that happens to be so close.
- There's none for a known kind's number, as in "credit note 4412 for invoice 4410", for a year with
  no comma or bracket before it, or for a date in figures. Nor is there for what "except" or the like
  leaves out straight after its run, or for a number with over 18 digits in a row.
- A line includes the lines of bare numbers below it, and a sentence that names a kind is on its own.

### Counts and repeats
A count is from 1 to 999. If it's above the numbers given, the rest are expected without numbers. A
count that disagrees with several numbers gets a CHECK. A plural with no count and at most one number
expects one document, with a CHECK.

A numbered document that's listed twice is expected once. "Invoice 4411 (corrected)" is the same
document as "invoice 4411", but "invoice 10 (Acme)" and "invoice 10 (Bolt)" are two. Descriptions are
compared word for word, so "corrected" and "revised" make two as well. For a kind that isn't known,
any differing word does.

### One document for each of several others
These expect a packing list with each invoice's number,
and work for any two kinds:

    invoices 4410 to 4412, each with packing list
    a packing list for each invoice
    one packing list per invoice

The first refers to the documents just before it, and the others to every invoice on the list.
- If the list doesn't settle which documents are due, the line expects only what it counts itself, and
  gets a CHECK. That goes for "per container", invoices without numbers, "two packing lists per
  invoice", and the COO in "a COO and a packing list for each invoice". The kind after "for each" or
  "per" has to be a known one.
- "Every" is read as "each". Other wordings with either word, such as "each invoice has a packing
  list", get a CHECK. Those without, such as "with their packing list", may get none.
- "3 originals each" and "invoice 4410 as per PO 7788" add nothing. But "as per PO 7788" expects the
  order if it starts a line, or if it follows a comma that has no number just before it.

### Dates and weights
ETA, ETD, ATA or ATD is left out with its date, such as 14 Feb 2027, Feb 14, 14FEB27, 14/02 or
2027-02-14. A port with a capital letter may come between them.
- "ETA 14", "ETA week 7", "ETA tbc" and "E.T.A." aren't recognized, and may be expected as documents.
- "Invoice ATA-14/02" gives the invoice's number, and an ATA carnet is a document.

A number directly before kg, kgs, lbs, tons or cbm is left out, even in "invoice 4410 KG", which any
invoice then confirms. So is one of up to three digits before "containers" or "pallets".
- A number before "boxes", "bags", "drums" or the like is only left out if it follows a longer one.
  In a file's name, that goes for any word that ends in s, as in "inv 4410 and 15 photos".
- Other units, and singulars such as "1 container", aren't recognized.
- Digits that are grouped by spaces are separate numbers, so "4410, 24 500 kg" also expects 4424.
- Words beside a date or a weight are read as usual, so ", gross weight 4500 kg" expects a document
  called "gross weight", with a remark.

A line with only a date or a weight adds nothing, and is named under "About the list" with no CHECK.

## How the files are read

### Folders, links and unusable files
Folders fill in a kind or a number that a file's name lacks, the nearest first. FOLDER's own name
doesn't. "Invoice 4410/1.pdf" confirms a listed invoice 1.

Empty, hidden and temporary files, broken links, links to folders, links that leave the folder, pipes,
devices and whatever can't be opened are under Unusable.

A file with several names is confirmed under the best one, even if another has a different number,
says "draft" or is a partial download. Its other names are extras. But if one name makes it a copy or
an older version, it's that under all of them.

### Warning words and look-alike kinds
A path is doubtful if it says draft, void, cancelled, superseded, template, page, part, instruction,
application or request, unless the list gives the document that word too.
[src/english.stet](src/english.stet) has all their forms.
- The list has to use the same form, so "shipping instruction.pdf" is doubtful for "shipping
  instructions".
- A word doesn't warn in a known kind's name, such as "letter of instruction", or in "3 pages".
- Other words count for nothing, so "BL amendment.pdf" confirms a bill of lading.

A packing declaration or a picking list never answers a packing list. But "packing decl" and "picking"
alone do, unless the desk's abbreviations say otherwise.

### Copies
A file may be a copy if it adds "(1)" to "(9)" or "- Copy" to the name of a usable file in the same
folder, whatever their extensions. Where names differ only in extension, the first by name is the
original. A copy never confirms: it's doubtful if it answers a document, and otherwise an extra.
- Contents aren't compared. "PL (1).pdf" and "PL (2).pdf" alone are two documents, and so are files
  in different folders, or whose names differ in case.
- "PL (10)", "PL copy" and "Copy of PL" aren't recognized, nor is "PL - Copy (2)" without "PL - Copy".
- An extension has two to four characters with two letters among them, or is .7z or a longer word in
  lower case. A warning word isn't one.

### Versions
The latest version of a file answers in place of the older ones. Each of those answers nothing, and is
under Extras with "replaced by" and the latest one's path.

A version mark ends a name, before its extension. It has spaces, hyphens or underscores, then v, rev
or version in any case, then perhaps a space or a full stop, and then one or two digits. Usable files
in one folder whose names differ only in that mark, or in having none, are versions of one file,
whatever their extensions. No mark is the oldest, and rev10 is later than rev2. Files that tie for
latest can all answer.
- A version on the list counts for nothing, so "inv 4411 v2.pdf" confirms "invoice 4411 v1". But
  straight after a kind, as in "invoice V12" or "packing list v1", it's the document's number. A file
  that has that number isn't replaced by one with a higher mark, or doubted for an empty one.
- A word such as "final" counts for nothing, so "PL final.pdf" and "PL v2.pdf" are two documents. So
  are files in different folders, or whose names differ in case before the mark.
- "PLv2", "PL (v2)", "PL rev. 2", "PL v1.2", "PL v2 signed" and "v2.pdf" have no mark.
- A later version that's empty, a broken link or a partial download replaces nothing. The latest usable
  version is then at best doubtful, with "a later version is unusable" and its path.
- A link that loops or leaves the folder counts as broken, and a partial download ends in .part,
  .partial, .crdownload or .tmp. A later version that can't be opened, or is a pipe or a link to a
  folder, counts for nothing.
- The clerk may accept an older version. It's then under "Doubtful, but accepted", with its
  replacement as a reason. Rejecting the latest doesn't bring an older one back.

### Several documents in one file
A name says that it holds several by a range, a series such as 4410_4411, or "and", "with", "+", "&"
or a comma. The names CI_PL_4410, "inv 4410-16" and "2 packing lists" only hint at it, which is doubtful.

A further number of one kind is a further document only if it's listed for that kind, belongs to a
range, or has the first one's length and letters once written out. So "PL 4410, 11.pdf" holds 4410 and
4411. Any other is read as if only a space came before it, so "PL 4410, 1 of 2.pdf" is one document.
So is "Packing list, PL 4410.pdf", which names its kind twice.
- "PL 9, 10" and "inv AB-4410, 4411" are one document each, unless the second number is listed as it's
  written.
- Numbers after one that's no document are none either, as 4411 isn't in "PL 4410, MSKU1234567, 4411".

A name that runs on to a second kind, such as INV4410_PL.pdf, is doubtful for either kind. It answers
one document at most, even with a range of numbers. If both kinds need it for that number, the later
one gets it.
- A kind doesn't need it if another file answers its document, even doubtfully.
- The first kind is confirmed if the later one has a number, as in Invoice_4410_PO7788,
  CI_PL_4410 and even INV4410_PL_2. It also is if "and", "with", "&", "+" or a comma comes between
  them, even in "4410 Smith & Sons PL", or if only a folder gives the number.

## How files are matched

The best match has the most confirmed documents, and then the likeliest doubtful ones. A number with
swapped digits, one character wrong, missing or extra, or other letters, zeros or grouping is doubtful.
A number that's further off is no match. A path is doubtful too if it lacks the kind or the number, or
names a related kind, such as a house bill of lading for a bill of lading.

**Spares.** A second file for a listed document is an extra, and is never taken for a slip of another
number. So a 4412 that was misnamed as the listed 4411 is requested.

**Two suppliers with one number.** If "invoice 10 (Acme)" and "invoice 10 (Bolt)" are listed, a path
that has all of one description, and not all of the other, never answers the other.
- A path with both or neither may confirm either. "Bolt/" doesn't have all of "Bolt GmbH".
- A slip is allowed for in the file's own name, but not in a folder's.
- If only Acme's is listed, "Bolt/inv 10.pdf" confirms it.

## Known limits

### The check can exit with 0 while a document is missing
None of these gets a CHECK. In the first group, a document on the list isn't expected.
- "Invoice 4410 accompanied by packing list" expects no packing list. "Followed by" and "in addition
  to" do the same, and "B/L 7701 for your ref. Invoice 4410" expects no invoice.
- An unknown kind becomes a description after a dash, a slash or "as well as", as in "invoice 4410 -
  test report". In a greeting or after "Thanks", it's skipped with only a remark.
- "Invoices 4410 t0 4413", with a zero, loses 4411 and 4412, and takes "t0" for part of the first
  number. "Invoices 4410 (Acme) - 4416" is two invoices, and no range.
- "Invoices 4410 to 4412 without packing list 4411" loses invoice 4411. "Invoice 4410 (without packing
  list 4410)" loses its number, so any invoice confirms it.
- A number can be lost after a currency sign or RE-, or as a year in "2010 dated 5 Jan, 2051 dated 6
  Jan". It only gets a CHECK if it has four digits or more and is close to an expected one.
- Documents with one number become one if they differ only by "part 1" and "part 2", "(A)" and "(B)",
  a container's number or a supplier's heading. So do a draft and its original, or a commercial and a
  customs invoice. In "invoices 1001 to 1003 from Acme", only 1003 is Acme's.
- "Packing list and COO for invoices 4410 to 4412" and "2 x (invoice + packing list)" each expect only
  one packing list.
- Lines that end in a bare carriage return, U+2028 or a vertical tab are run together. In the file of
  decisions, a comment then swallows the lines after it.

In the second group, a file passes for a document that it isn't.
- "Invoices 4410-4412.zip" confirms all three by its name alone. The shortcut "inv 4410.pdf.lnk"
  confirms an invoice too, and so does an unfinished download that ends in .filepart or .download.
- Beside "PL.pdf", any of "Copy of PL.pdf", "PL.pdf.p7s", "PL.pdf.zip" and "PL.pdf:Zone.Identifier"
  counts as a second packing list. So does "PL v2 (1).pdf" beside "PL v1.pdf".
- Whatever has the form of a further number or a range passes for more documents, as in "PL 4410,
  2027", "PL 4410, 40 HC", "PL 4410, 11 of 12", "PL 20ft & 40ft" and "PL cases 101-150".
- Invoice 4411 is confirmed by "inv 4410-4414 except 4411-12", "inv 4410-4412 (4411 missing)", "inv
  4410, 11 ctn", "Invoice for PO 4411", "inv 4411 payment receipt", "Invoices/Debit note 4411" and "PL
  for invoice 4410 and invoice 4411".
- "Insp. Cert." is read as an insurance certificate, and so is "Insurance invoice 5521". "Parking
  permit", "Pls sign and return", "P&L 2026" and the folder "Packing photos" are read as packing lists.
- Letters before a number are lost if they look like a kind or its plural. So "invoice DN-4410.pdf"
  confirms "invoice PL-4410", and "invoice SI-4410.pdf" confirms "invoice 4410".
- "PL part 1.pdf" confirms "packing list part 2", "PL v2 4411.pdf" confirms "packing list v2 for invoice
  4410", and "BL 7701 draft.pdf" confirms "B/L 7701 (not the draft)".

### An outdated file can pass
- "inv 4411 v1.pdf" may be confirmed while a later one is a plain extra, if the names differ in more
  than a version mark. That happens with "v2 (1)", "v2 signed", "v2.xlsx.pdf", "v2.pages", inv_4411_v2
  or another folder. "inv 4411 rev1.pdf" is likewise a plain extra beside "inv 4410-4412.pdf".
- The shortcut "inv 4411 v2.lnk" replaces "inv 4411.pdf".
- "Packing list v1" is confirmed by "PL v1.pdf" beside "PL v2.pdf", which can then confirm a second one.
- An accept for a file still holds once a later version has come, with no CHECK. A decision also applies
  to a replacement under the old name, if that has the same size or the decision gives none.

### A document can be requested or doubted wrongly
- A mail's headers and prose, such as "Hope you are well.", may be requested as documents.
- "B/L 7701 MSC Anna / 123W" expects two bills, and "AWB 020 1234 5675" expects number 020.
- "Packing list as per PO 7788" takes the order's number.
- The heading "List of invoices:" asks for documents called "List", and "photocopy of B/L 7701" for one
  called "photocopy". Under any heading, the line "10 Acme" asks for ten called "Acme".
- A comma or "&" in a company's name starts a new document, as in "4410 (Smith & Sons), 4411".
- "Invoices 2026-118 and 2027-003" expects 94 invoices, and "invoice 2027-INV-001" expects two. "Two
  invoices: INV-4410 PO 7788, INV-4411 PO 7789" expects three, unless the orders are in brackets.
- "Invoices SI-4410, SI-4411" and "packing list rev.2" are doubtful even beside files with just those
  numbers. If "packing list v2" is listed, "4410/inv v2.pdf" doesn't answer invoice 4410.

### Speed
Every document is compared with every file. A thousand of each take about 0.1 s, and five thousand
about 2 s. Memory grows with the pairs that could match, at about 120 MB for a million.
Descriptions of one kind and number are each compared with the others too, so a hundred suppliers
with one invoice number take 0.01 s, but a thousand take about 6 s. A decision for every document
may double the time, and a thousand that don't fit one combined file add about 4 s.

## The proofs and tests in detail

The proofs start from what was read from the list, the paths and the decisions. An item here is one
expected document. The reading is only tested, and it covers the following:
- On the list: where sentences end, which lines go together, which kinds, numbers and counts are a
  document's own, which words describe it, ranges, "each with", and the CHECKs for a full stop and for
  a number that's close to an expected one.
- In a path: its kinds, numbers and words, which folder's number applies, how many documents it holds,
  its warning words, its extension, and the mark of a copy, a version or a partial download.
- In both: abbreviations, telling a number from a date, an amount or a version, and which numbers and
  words count as the same.

These are proved of the list as it was read:
- Every number that's taken for a document's own is expected with its kind, and no other number is.
- A count gives that many documents, before repeats are merged. It only gives more if more numbers
  follow it, or one of them is repeated.
- Each document is expected exactly once, in the list's order. Two share a kind and a number only if
  the list counts them, or describes them differently.
- Each line, with any that continue it, gives a document or a remark. That doesn't mean that all of
  the line was understood.

These are proved of the match, whatever the decisions are:
- Only a regular file that isn't empty can answer an item, and every usable file answers one or is an
  extra. Finding the files and following links is only tested.
- A file answers under only one name, however many links it has. The rules below are about that name,
  and that it's the best one is only tested.
- An item is only confirmed by a path that gives its known kind and its number, where it has those.
  The number has to be the likeliest one there, so "invoice 4411 replaces 4412" can't confirm 4412.
  That an unknown kind or a description has to be in the path is only tested.
- A path with a warning word confirms nothing, unless the item has that word too.
- Two files whose names differ only in extension, or in that and a copy's mark, never both confirm.
  No file is taken for a copy without such a twin. Which one is the original is only tested.
- An older version confirms nothing, and only answers what it's accepted for. It's always shown with
  its latest version, the first by name in a tie. That the latest is then matched as if it were alone
  is only tested.
- A file is an older version just if one of its names has a usable later version. There are two
  exceptions. One is a file that has the latest name too, by a link. The other is a file whose mark is
  taken for a listed number, so "PL v1.pdf" still confirms "packing list v1" beside v2. Which marks
  are taken that way is only tested.
- A file confirms nothing if one of its names has a later version that's empty, a broken link or a
  partial download, with the same two exceptions. No other file is doubted for that. Finding those
  versions on the disk, and which of them the reason names, is only tested.
- If "invoice 10 (Acme)" and "invoice 10 (Bolt)" are listed, a path that says Acme, and nothing like
  Bolt, never answers Bolt's unless it's accepted for it. For unknown kinds that's only tested.
- A document whose path gives a listed kind and number never answers another number, unless it's
  accepted for it. For a misspelled unknown kind that's only tested. The exception is the number in
  the file's own name: "Invoice 4410/1.pdf" may answer a listed invoice 1.

These are proved of the decisions:
- A reject that gets no CHECK keeps its file, under every name, from answering any document with that
  title. That a reject for "(1 of 2)" covers "(2 of 2)" too, unless the file is accepted for that, is
  only tested.
- A waive that gets no CHECK leaves at least one document with that title unrequested. That it's an
  unanswered one, and only one for each line, is only tested.
- No document is accepted or waived without such a line for its title and, if accepted, its file.

It's only tested which decisions get a CHECK and why, that a file whose name doesn't match answers
nothing else, and that the lines from `--questions` work.

These are proved of the report:
- Each expected document goes into exactly one of Confirmed, Doubtful, "Doubtful, but accepted",
  Waived and To request, and a match with any doubt is never in Confirmed. Printing the sections, and
  what `--requests` prints, is only tested.
- Unless there's an error, a check exits with 0 just if nothing is under Doubtful or To request, and
  there's no CHECK. So it may exit with 0 when an older version is accepted, or a file is unusable.
- The program changes no file.

The search for the best match isn't proved. Instead, these three rules are checked on every run, and
it's proved that the program stops rather than print a report that breaks one:
- Each document that a name holds answers at most one item.
- An accept that gets no CHECK has its file answer a document with that title, confirmed or accepted.
- An item is confirmed if a file has exactly its kind and number, unless that document confirms
  another item with the same number. An item without a number only goes unconfirmed if every document
  of its kind and description confirms something else. This leaves out copies, older versions, files
  with an unusable later version, and paths with a warning word, a second kind or another supplier's
  name. It also gives way where a decision is about that file, or the item is accepted with another.

It's only tested which near misses are doubtful, and what reasons are given for doubts and extras. That
the match is the best overall is tested against every pairing, on small cases. Generated shipments check
the printed report against a plain model, with ranges, counts, exceptions, described repeats, "each
with" and "per invoice" lines, drafts, empty files, and hard, symbolic and broken links. Generated
decisions, and rounds of questions, are tried on the same shipments. Generated folders of versions,
usable or not, are checked against a model of their own. Generated sentences have to read the same on
one line as on several, and generated runs the same with their kind's abbreviation as without it.
