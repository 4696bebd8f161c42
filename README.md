# covercheck

Checks a shipper's hand-typed list of documents against the folder that came with it. It expands
each line into expected documents, and finds the best overall match to the names of the files and
their folders, allowing for abbreviations, ranges and typing slips. It never reads a file's contents.

Build it with `stet release -o out/covercheck`, and put `out` on your PATH.

    covercheck [--abbreviations FILE] [--requests] LIST FOLDER

LIST is UTF-8 text, or `-` for standard input. `--requests` prints only what to ask the shipper for.
The exit code is 0 if everything is confirmed, 1 if there's something to check or request, and 2 on
an error. Extras and unusable files alone don't make it 1.

## An example

```sh
mkdir -p shipment/Invoices
for name in Invoices/4410 inv_4411-4412 INV4431 "pakcing list" menu; do
  echo scan > "shipment/$name.pdf"
done
touch "shipment/inv 4414.pdf"
echo "invoices 4410 to 4414 and two packing lists" | covercheck - shipment
```

```text
7 expected: 4 confirmed, 1 doubtful, 2 to request

Confirmed
  invoice 4410           Invoices/4410.pdf
  invoice 4411           inv_4411-4412.pdf
  invoice 4412           inv_4411-4412.pdf
  packing list (1 of 2)  pakcing list.pdf

Doubtful
  invoice 4413  INV4431.pdf
                - the file's number is 4431: two digits are swapped

Extras
  menu.pdf

Unusable
  inv 4414.pdf  it's empty

To request
  invoice 4414
  packing list (2 of 2)
```

A section "About the list" names each line that was skipped or was unclear. CHECK there means that
the line may expect more documents than the report shows.

## The desk's abbreviations

The usual ones are built in, from [src/kinds.txt](src/kinds.txt). Put the desk's own in
`~/.config/covercheck/abbreviations.txt` (or under `$XDG_CONFIG_HOME`), or name a file with
`--abbreviations`. They apply to the list and to file names, and replace built-in ones. Case,
spaces and punctuation don't matter, and plurals are understood.

```text
# abbreviations = kind of document
rg, rechnung = invoice
c/o = certificate of origin
loi = letter of indemnity
```

## What's proved, and what's only tested

Proved:
- An item with a number is only confirmed if that same number was read from the file's path. Reading
  numbers out of lines and names, which leaves out case and punctuation, is only tested.
- Only a regular file that the system reports as not empty can answer an item. Looking files up and
  following links is only tested.
- Each expected document goes into exactly one of Confirmed, Doubtful and To request, and a match
  with any doubt is never in Confirmed. Expanding the list and printing the sections are only tested.
- The program changes no file.

Checked on every run: each document that a name offers answers at most one item. How many a name
offers is only tested, and so is that two links to one file count once.

Only tested: that the match is the best overall (against trying every pairing, on small cases), and
that every line and every file is accounted for. Generated shipments check the printed report
against these rules.

Every item is compared with every file. A thousand of each take about 0.1 s, and five thousand
about 2 s. Memory grows with the pairs that could match, at about 110 MB for a million.
