# covercheck

Checks a shipper's hand-typed list of documents against the folder that came with it. It expands
each line into expected documents, and finds the best overall match to the names of the files and
their folders, allowing for abbreviations, ranges and typing slips. It never reads a file's contents.

Build it with `stet release -o out/covercheck`, and put `out` on your PATH.

    covercheck [--abbreviations FILE] [--requests] LIST FOLDER

LIST is UTF-8 text, or `-` for standard input. `--requests` prints only what to ask the shipper for.
The exit code is 0 if everything is confirmed, 1 if there's something to check or request, and 2 on
an error. Extras and unusable files alone don't make it 1.

## An example

```sh
mkdir -p shipment/Invoices
for name in Invoices/4410 inv_4411-4412 INV4431 "pakcing list" menu; do
  echo scan > "shipment/$name.pdf"
done
touch "shipment/inv 4414.pdf"
echo "invoices 4410 to 4414 and two packing lists" | covercheck - shipment
```

```text
7 expected: 4 confirmed, 1 doubtful, 2 to request

Confirmed
  invoice 4410           Invoices/4410.pdf
  invoice 4411           inv_4411-4412.pdf
  invoice 4412           inv_4411-4412.pdf
  packing list (1 of 2)  pakcing list.pdf

Doubtful
  invoice 4413  INV4431.pdf
                - the file's number is 4431: two digits are swapped

Extras
  menu.pdf

Unusable
  inv 4414.pdf  it's empty

To request
  invoice 4414
  packing list (2 of 2)
```

A section "About the list" names each line that was skipped or was unclear. CHECK there means that
the line may expect more documents than the report shows.

## How a list is read, and the limits of that

**One document for each of several others.** These expect a packing list with each invoice's number,
and work for any two kinds:

    invoices 4410 to 4412, each with packing list
    a packing list for each invoice
    one packing list per invoice

The first refers to the documents just before it, and the others to every invoice on the list.
- If the list doesn't settle which documents are due, the line expects only what it counts itself, and
  gets a CHECK. That goes for "per container", invoices without numbers, "two packing lists per
  invoice", and the COO in "a COO and a packing list for each invoice". The kind after "for each" or
  "per" has to be a known one.
- "Every" is read as "each". Other wordings with either word, such as "each invoice has a packing
  list", get a CHECK. Those without, such as "with their packing list", may get none.
- "3 originals each" and "invoice 4410 as per PO 7788" add nothing. But "as per PO 7788" expects the
  order if it starts a line, or if it follows a comma that has no number just before it.

**Repeats.** "Invoice 4411 (corrected)" is the same document as "invoice 4411", but "invoice 10
(Acme)" and "invoice 10 (Bolt)" are two. Descriptions are compared word for word, so "corrected" and
"revised" make two as well. For a kind that isn't known, any differing word does. A document that's
marked as cancelled is still expected.

**Spare copies.** A second file for a listed document is an extra, and is never taken for a slip of
another number. So a 4412 that was misnamed as the listed 4411 is requested.

**Dates.** ETA, ETD, ATA or ATD is left out with its date, such as 14 Feb 2027, Feb 14, 14FEB27, 14/02
or 2027-02-14. A port with a capital letter may come between them.
- Months are English. "ETA 14", "ETA week 7", "ETA tbc" and "E.T.A." aren't recognized, and may be
  expected as documents.
- "Invoice ATA-14/02" gives the invoice's number, and an ATA carnet is a document.

**Weights.** A number directly before kg, kgs, lbs, tons or cbm is left out, even in "invoice 4410 KG".
So is one of up to three digits before "containers" or "pallets".
- A number before "boxes", "bags", "drums" or the like is only left out if it follows a longer one.
  In a file's name, that goes for any word that ends in s, as in "inv 4410 and 15 photos".
- Other units, and singulars such as "1 container", aren't recognized.
- Digits that are grouped by spaces are separate numbers, so "24 500 kg" leaves a 24.
- Words beside a date or a weight are read as usual, so ", gross weight 4500 kg" expects a document
  called "gross weight", with a remark.

A line with only a date or a weight adds nothing, and is named under "About the list" with no CHECK.

## The desk's abbreviations

The usual ones are built in, from [src/kinds.txt](src/kinds.txt). Put the desk's own in
`~/.config/covercheck/abbreviations.txt` (or under `$XDG_CONFIG_HOME`), or name a file with
`--abbreviations`. They apply to the list and to file names, and replace built-in ones. Case,
spaces and punctuation don't matter, and plurals are understood.

```text
# abbreviations = kind of document
rg, rechnung = invoice
c/o = certificate of origin
loi = letter of indemnity
```

## What's proved, and what's only tested

The proofs start from what was read: the kinds, numbers and counts on each line of the list, and the
documents that each path names. **That reading is only tested.** It covers abbreviations, ranges,
"each with", telling a document's number from a date, an amount or a count, what counts as the same
number, which folder's number applies, and how many documents a name holds.

Proved, of the list:
- Every number that's read from a line is expected with its kind, and no other number is. A count
  gives at least that many mentions, and no more unless its line has more numbers or repeats one.
- Each mention is expected exactly once, in order, unless it repeats an earlier document. Two
  documents share a kind and a number only if the list counts them, or words them differently.
- Each entry gives a document or a remark. Joining lines into entries is only tested.

Proved, of the match:
- An item is only confirmed by a received file whose path gives the item's known kind and its number,
  where it has those. The number has to be the likeliest one there, so "invoice 4411 replaces 4412"
  can't confirm 4412. That a draft isn't confirmed, and that an unknown kind or a description has to
  be in the path, are only tested.
- If a document's name or its folders give a listed kind and number, it never answers an item with
  another number. That includes an unknown kind whose words are all in the path, though misspelled
  ones are only tested. The exception is a number that the path puts first: "Invoice 4410/1.pdf" may
  answer a listed invoice 1.
- A file answers under only one name, however many links it has. The rules here are about that name,
  and that it's the best one is only tested.
- Every usable file answers an item or is an extra.
- Only a regular file that the system reports as not empty can answer an item. Looking files up and
  following links is only tested.

Proved, of the report:
- Each expected document goes into exactly one of Confirmed, Doubtful and To request, and a match
  with any doubt is never in Confirmed. Printing the sections is only tested.
- Unless there's an error, a check exits with 0 just if nothing is doubtful, to request or marked CHECK.
- The program changes no file.

The search for the best match isn't proved, so two rules about it are checked on every run, and the
program stops rather than print a report that breaks them. The rest of each is proved.
- Each document that a name holds answers at most one item.
- A file with exactly the listed kind and number, and no word such as "draft", confirms that item,
  unless the item is confirmed by another file, or the document confirms another item with the same
  number. An item without a number only goes unconfirmed if every such document of its kind and
  description confirms something else.

Also only tested: that the match is the best overall (against trying every pairing, on small cases),
which near misses are doubtful, and the reasons given for doubts and extras. Generated shipments check
the printed report against a plain model, with ranges, counts, exceptions, described repeats, "each
with" and "per invoice" lines, drafts, empty files, and hard, symbolic and broken links.

Every item is compared with every file. A thousand of each take about 0.1 s, and five thousand
about 2 s. Memory grows with the pairs that could match, at about 110 MB for a million.
