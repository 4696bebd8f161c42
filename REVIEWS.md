# Reviews

## 2027-01-09, at 6b1532b
I ran the built program on about 400 handwritten lists and folders: version marks, versions among
copies, links and decisions, everyday wordings, and names that only look like several documents. I
also tried pipes, bad links, names that aren't UTF-8, a full disk, and its own output as a list.
8,000 jumbled shipments gave no panic, and 4,000 with rounds of `--questions` gave no false conflict.
The largest inputs (3,000 items and files, or 30,000 files) each took under 2 s.

Below, files aren't empty unless that's said, and ⏎ starts a new line of the list.

### Bugs, worst first
The first four give exit code 0, with no CHECK, while a document is missing.

**1. A listed invoice vanishes.**
- Input: `invoices 4410, 4411 for Acme / 4412, 4413 for Bolt`, with `inv 4410.pdf`, `inv 4411.pdf` and
  `inv 4413.pdf`.
- Right: request invoice 4412, as it does without "for Acme" and "for Bolt", or give a CHECK. SPEC.md
  wants every expected document in the report.
- Got: three confirmed, and no word of 4412. `invoice 4410 dated 5 Jan / 4411 dated 6 Jan` loses 4411
  the same way, and `invoices 4410 and 4411 dated 5 Jan - 4412 dated 6 Jan` loses 4412.

**2. A listed packing list vanishes.**
- Input: `invoice 4410 accompanied by packing list`, with only `inv 4410.pdf`.
- Right: request the packing list, or give a CHECK. The line says that it's enclosed.
- Got: "invoice 4410 (accompanied)" is confirmed, and there's no word of a packing list. "Followed by"
  and "in addition to" do the same.

**3. Two differently described documents become one.**
- Input: `invoice 4410 part 1` ⏎ `invoice 4410 part 2`, with only `inv 4410 part 1.pdf`.
- Right: request part 2. README.md says that differing descriptions make two documents.
- Got: "invoice 4410 (part)" is confirmed, and line 2 "is listed again". So it is for `invoice 4410
  (A)` ⏎ `invoice 4410 (B)`, and for `packing list 4410 for container MSKU1234567` ⏎ `packing list
  4410 for container TGHU7654321`. And `PL part 1.pdf` confirms a listed `packing list part 2`.

**4. One document confirms two.**
- Input: `two packing lists`, with only `PL 4410, 1 of 2.pdf`.
- Right: request the second, or at least doubt it. One file answers several items only when its name
  says so (SPEC.md), and this name says the opposite.
- Got: the file confirms both. So does each of `Packing list, PL 4410.pdf`, `PL 4410, 2x40HC.pdf`,
  `PL 4410, MSKU1234567.pdf` and `PL 4410, ref 99812.pdf`.

**5. A version on the list counts.** The ticket says that it counts for nothing. README.md owns up to
reading it as the document's number, and NOTES.md asks about the first case, but not the others.
- `packing list v1`, with `PL v1.pdf` and `PL v2.pdf`. Right: v2 answers, and v1 is replaced. Got: v1
  is confirmed, v2 is a plain extra, and the exit code is 0.
- `packing list v1` ⏎ `packing list`, with those files. Right: one confirmed, as with v2 alone (rule 14,
  and the ticket's first "must hold"). Got: v1 and v2 confirm one each, and the exit code is 0.
- `invoice 4410` ⏎ `packing list v2`, with `4410/inv v2.pdf` and `4410/PL v2.pdf`. Right: both
  confirmed, as they are without the list's "v2". Got: invoice 4410 is requested, and its file is an
  extra.
- `packing list v2 for invoice 4410`, with `PL v2 4411.pdf`. Right: not confirmed, since the number
  differs. Got: confirmed, with no word of 4410.
- `packing list rev.2`, with `PL rev.2.pdf`. Right: confirmed. Got: "packing list 2" is doubtful, since
  "the name doesn't give this number".

**6. A differing reference number is confirmed.**
- Input: `invoice PL-4410`, with `invoice DN-4410.pdf`.
- Right: doubtful (SPEC.md), as `invoice FR-4410.pdf` is for `invoice DE-4410`.
- Got: "invoice 4410" is confirmed, and the exit code is 0.

**7. A plain heading asks for documents that came.**
- Input: `List of invoices:` ⏎ `4410` ⏎ `4411`, with `inv 4410.pdf` and `inv 4411.pdf`.
- Right: both confirmed, as they are under `Invoices:`.
- Got: "List 4410" and "List 4411" are requested, and both files are extras. `photocopy of B/L 7701`
  likewise requests "photocopy 7701" beside `BL 7701.pdf`.

### For the owner to decide
README.md or NOTES.md allows each of these, but they could hurt. All but the last exit with 0.

Outdated figures pass. The list is `invoice 4411`, and v1 answers it:
- `inv 4411 v1.pdf` is confirmed beside a v2 that's empty, a broken link or still downloading.
- It's confirmed beside `inv 4411 v2 (1).pdf`, `inv_4411_v2.pdf` or `inv 4411 v2.pages`, which is then
  a plain extra. So is the older of `v1 signed` and `v2 signed`, of `rev. 1` and `rev. 2`, and of
  `v1.xlsx.pdf` and `v2.xlsx.pdf`. Should a file be doubtful if a spare seems to be later?
- `Archive/inv 4411 v1.pdf` is confirmed in preference to `inv 4411 v2.pdf`.
- `inv 4411 v1 signed.pdf` is confirmed even while `inv 4411 v1.pdf` is shown as replaced by v2.
- An accept for v1 still holds once v2 has come, with no CHECK. With `two packing lists`, the accepted
  file and its later version then answer both.

A missing document passes:
- `two packing lists` are both confirmed by `PL v1.pdf` and `PL v2 (1).pdf`, or by `PL v2.pdf` and
  `Copy of PL v2.pdf`. So they are by just `PL cases 101-150.pdf`, `PL 2026-2027.pdf` or `PL 20ft &
  40ft.pdf`.
- Invoice 4411 is confirmed by `inv 4410-4412 (4411 missing).pdf`, by `inv 4410, 11 ctn.pdf` and by
  `Invoice for PO 4411.pdf`. `inv 4410 payment receipt.pdf` confirms invoice 4410.
- `invoice 4410 - test report`, `invoice 4410 / test report` and `invoice 4410 as well as test report`
  expect no test report, and get no CHECK.
- `packing list and COO for invoices 4410 to 4412` and `2 x (invoice + packing list)` each expect only
  one packing list, and get no CHECK.

A list that spans the new year is misread:
- `invoices 2026-118 and 2027-003` expects 94 invoices, with no remark. With both files there, 93 are
  doubtful.

## 2027-01-09, a second review, at 24f98a2
The code is the same as above, so I looked elsewhere, with about 600 handwritten runs of the built
program. I tried lists in sentences, tables and sections by supplier, exceptions, currencies, letters
in numbers, company names, other scripts and line endings, and unknown kinds in a kind's folder. I also
tried the desk's abbreviations and where they're found, decisions, and a folder reached by a link.
Nothing panicked. The slowest input, 30 files that each name the same 1,000 invoices, took 5 s.

The bugs are numbered on from those above, and written the same way.

### Bugs, worst first
Bugs 8 to 16 each give exit code 0, with no CHECK, while a document is missing.

**8. A sentence's document vanishes.**
- Input: `B/L 7701 to follow. Invoice 4410 attached.`, with only `BL 7701.pdf`.
- Right: request invoice 4410, as it does for `B/L 7701. Invoice 4410.` (SPEC.md, and rule 4).
- Got: the bill is confirmed, and there's no word of an invoice. `B/L 7701 dated 5 Jan 2027. Invoice
  4410 dated 6 Jan 2027. Packing list.` loses both later documents, and `invoice 4410 for USD 1,500.00.
  Packing list.` loses the packing list.

**9. An exception about something else removes the invoice.**
- Input: `invoices 4410 to 4412, all signed except 4411`, with `inv 4410.pdf` and `inv 4412.pdf`.
- Right: request invoice 4411, or give a CHECK. The line says that it's unsigned, not that it's absent.
- Got: two confirmed, and no word of 4411. So it is with `all originals except 4411 (copy)`, and with
  `invoices 4410 to 4412 without packing list 4411`. And `invoice 4410 (without packing list 4410)`
  loses its number, so that `inv 9999.pdf` confirms it, against rule 1.

**10. Two suppliers' runs of invoices are merged.**
- Input: `invoices 1001 to 1003 from Acme` ⏎ `invoices 1001 to 1003 from Bolt`, with
  `Acme/inv 1001-1003.pdf` and `Bolt/inv 1003.pdf`.
- Right: request Bolt's 1001 and 1002, as it does for `Acme invoices …` ⏎ `Bolt invoices …`. README.md
  says that differing descriptions make two documents.
- Got: four confirmed, and 1001 and 1002 are "listed again". So it is with `(Acme)` and `(Bolt)`.

**11. An invoice after a currency sign vanishes.**
- Input: `Invoices (€): 4410, 4411, 4412`, with `inv 4411.pdf` and `inv 4412.pdf`.
- Right: request invoice 4410, which is no amount.
- Got: two confirmed, and no word of 4410. `invoices 4410 and 4411 (in €), 4412 and 4413 (in $)` loses
  4412, though it doesn't with EUR and USD.

**12. An invoice numbered 20xx vanishes after a date.**
- Input: `invoices 2049, 2050 (5 Jan), 2051 (6 Jan)`, with `inv 2049.pdf` and `inv 2050.pdf`.
- Right: request invoice 2051, as it does 2111 when the numbers are 2109 to 2111.
- Got: two confirmed, and no word of 2051. `invoice 2010 dated 5 Jan, 2011 dated 6 Jan` loses 2011.

**13. A file confirms the numbers that its name leaves out.**
- Input: `invoices 4410 to 4414`, with only `inv 4410-4414 except 4411-12.pdf`.
- Right: request 4411 and 4412, as it does with `except 4411-4412`. One file answers several items only
  when its name says so (SPEC.md).
- Got: all five are confirmed. `inv 4410 to 12 except 11.pdf` confirms 4411 too.

**14. Another document in the invoices' folder is confirmed as the invoice.**
- Input: `invoice 4410`, with only `Invoices/Debit note 4410.pdf`, or `Invoice 4410/Test report
  4410.pdf`.
- Right: doubtful at most, as `Invoice 4410/Debit note.pdf` is. The name says what the file is.
- Got: confirmed. Even if the list has `debit note 4410` too, the file confirms the invoice, and the
  debit note, which came, is requested.

**15. Some letters in front of a number lose it, or go unnoticed.** With AB- in their place, the first
two cases come out right.
- `invoice RE-4410 to RE-4412`, with only `inv RE-4410.pdf`. Right: request the other two. Got: "invoice
  4410" is confirmed, with no word of them. `invoice RE-4410, RE-4411` loses RE-4411.
- `invoice 4410`, with `invoice SI-4410.pdf`. Right: doubtful (NOTES.md, "other letters"). Got: confirmed.
- `invoice US-4410`, with `invoice ES-4410.pdf`. Right: doubtful (SPEC.md). Got: "invoice 4410" is
  confirmed, with a CHECK that the line "doesn't say how many", and so exit code 1.
- `invoices SI-4410, SI-4411`, with `invoice SI-4410.pdf` and `invoice SI-4411.pdf`. Right: both
  confirmed (rule 5). Got: both are doubtful, since "the file's number is 4410" or 4411. Exit code 1.

**16. Lines that end in a bare carriage return are run together.** That's rare today.
- Input: `invoice 4410`, a carriage return, and `test report`, with only `inv 4410.pdf`.
- Right: request the test report, as it does with CR LF, or refuse the list (rule 6).
- Got: "invoice 4410 (test report)" is confirmed. So it is with U+2028 or a vertical tab. In the file of
  decisions, a reject after a comment and such a line end is skipped with no CHECK, against rule 11.

**17. A complete shipment has invoices requested, if their numbers have INV in them.**
- Input: `three invoices: INV-4410, INV-4411, INV-4412`, with `INV-4410.pdf`, `INV-4411.pdf` and
  `INV-4412.pdf`.
- Right: three confirmed, and nothing to request.
- Got: five expected, and "invoice 4410 (2 of 3)" and "(3 of 3)" are requested, with no CHECK.
  `Invoices:` ⏎ `INV-4410` ⏎ `INV-4411` requests a third "invoice". Beside the file of just that name,
  `invoice 2027-INV-001` requests "invoice 2027", and `invoice ACME-INV-4410` requests "invoice (ACME)".

**18. A company's name in brackets is requested, and takes the next invoice's number.**
- Input: `invoices 4410 (Smith & Sons), 4411 (Bolt)`, with `inv 4410.pdf` and `inv 4411.pdf`.
- Right: both confirmed.
- Got: "Sons Bolt 4411" is requested, and `inv 4411.pdf` is an extra. `invoice 4410 (Acme Co., Ltd.)`
  requests "Ltd".

### For the owner to decide
README.md or NOTES.md allows each of these, or could be read to. The first six exit with 0 while a
document is missing.
- **A draft passes for the original.** `draft B/L 7701 and original B/L 7701` is one document, which
  `BL 7701 draft.pdf` confirms. That file confirms `B/L 7701 (not the draft)` too. Likewise, `commercial
  invoice 4410 and customs invoice 4410` is one document.
- **A supplier's heading counts for nothing.** `Acme:` ⏎ `invoice 10` ⏎ `Bolt:` ⏎ `invoice 10` is one
  invoice. Under such headings, two of Acme's files confirm Acme's packing list and Bolt's.
- **README.md's own sample abbreviation, `c/o`, matches "Co".** With it, `Acme Co.pdf` or `Invoice 4410
  Smith & Co.pdf` confirms a certificate of origin.
- **A word that's only like a kind confirms it.** `Packing photos/IMG_0001.jpg`, `Parking permit.pdf`,
  `Pls sign and return.pdf` and `P&L 2026.pdf` each confirm a packing list. `Insurance invoice 5521.pdf`
  and `Invoice 4410 incl insurance.pdf` confirm an insurance certificate. `PL for invoice 4410 and
  invoice 4411.pdf` confirms invoice 4411.
- **A by-product counts as a document.** `PL.pdf` confirms `two packing lists` together with
  `PL.pdf:Zone.Identifier`, `PL.pdf.p7s` or `PL.pdf.zip`. An unfinished `inv 4410.pdf.filepart` or
  `inv 4410.pdf.download` confirms invoice 4410, and so does the shortcut `inv 4410.pdf.lnk`.
- **An unknown kind in a greeting, or after thanks, is skipped,** with a remark but no CHECK. That's so
  in `Hello, please find the test report`, and in `Thanks` ⏎ `PS: test report 77 also enclosed`.
- **A short number before a name is a count.** `Invoices:` ⏎ `10 Acme` ⏎ `11 Bolt` requests ten of "Acme"
  and eleven of "Bolt", though both invoices came.
- **README.md's `>> decisions.txt` spoils the last line, if that has no line end.** The first question
  is joined to it, so a waive there stops working, with a CHECK.
