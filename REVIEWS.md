# Reviews

## 2027-01-09, at 6b1532b
I ran the built program on about 400 handwritten lists and folders: version marks, versions among
copies, links and decisions, everyday wordings, and names that only look like several documents. I
also tried pipes, bad links, names that aren't UTF-8, a full disk, and its own output as a list.
8,000 jumbled shipments gave no panic, and 4,000 with rounds of `--questions` gave no false conflict.
The largest inputs (3,000 items and files, or 30,000 files) each took under 2 s.

Below, files aren't empty unless that's said, and ⏎ starts a new line of the list.

### Bugs, worst first
The first four give exit code 0, with no CHECK, while a document is missing.

**1. A listed invoice vanishes.**
- Input: `invoices 4410, 4411 for Acme / 4412, 4413 for Bolt`, with `inv 4410.pdf`, `inv 4411.pdf` and
  `inv 4413.pdf`.
- Right: request invoice 4412, as it does without "for Acme" and "for Bolt", or give a CHECK. SPEC.md
  wants every expected document in the report.
- Got: three confirmed, and no word of 4412. `invoice 4410 dated 5 Jan / 4411 dated 6 Jan` loses 4411
  the same way, and `invoices 4410 and 4411 dated 5 Jan - 4412 dated 6 Jan` loses 4412.

**2. A listed packing list vanishes.**
- Input: `invoice 4410 accompanied by packing list`, with only `inv 4410.pdf`.
- Right: request the packing list, or give a CHECK. The line says that it's enclosed.
- Got: "invoice 4410 (accompanied)" is confirmed, and there's no word of a packing list. "Followed by"
  and "in addition to" do the same.

**3. Two differently described documents become one.**
- Input: `invoice 4410 part 1` ⏎ `invoice 4410 part 2`, with only `inv 4410 part 1.pdf`.
- Right: request part 2. README.md says that differing descriptions make two documents.
- Got: "invoice 4410 (part)" is confirmed, and line 2 "is listed again". So it is for `invoice 4410
  (A)` ⏎ `invoice 4410 (B)`, and for `packing list 4410 for container MSKU1234567` ⏎ `packing list
  4410 for container TGHU7654321`. And `PL part 1.pdf` confirms a listed `packing list part 2`.

**4. One document confirms two.**
- Input: `two packing lists`, with only `PL 4410, 1 of 2.pdf`.
- Right: request the second, or at least doubt it. One file answers several items only when its name
  says so (SPEC.md), and this name says the opposite.
- Got: the file confirms both. So does each of `Packing list, PL 4410.pdf`, `PL 4410, 2x40HC.pdf`,
  `PL 4410, MSKU1234567.pdf` and `PL 4410, ref 99812.pdf`.

**5. A version on the list counts.** The ticket says that it counts for nothing. README.md owns up to
reading it as the document's number, and NOTES.md asks about the first case, but not the others.
- `packing list v1`, with `PL v1.pdf` and `PL v2.pdf`. Right: v2 answers, and v1 is replaced. Got: v1
  is confirmed, v2 is a plain extra, and the exit code is 0.
- `packing list v1` ⏎ `packing list`, with those files. Right: one confirmed, as with v2 alone (rule 14,
  and the ticket's first "must hold"). Got: v1 and v2 confirm one each, and the exit code is 0.
- `invoice 4410` ⏎ `packing list v2`, with `4410/inv v2.pdf` and `4410/PL v2.pdf`. Right: both
  confirmed, as they are without the list's "v2". Got: invoice 4410 is requested, and its file is an
  extra.
- `packing list v2 for invoice 4410`, with `PL v2 4411.pdf`. Right: not confirmed, since the number
  differs. Got: confirmed, with no word of 4410.
- `packing list rev.2`, with `PL rev.2.pdf`. Right: confirmed. Got: "packing list 2" is doubtful, since
  "the name doesn't give this number".

**6. A differing reference number is confirmed.**
- Input: `invoice PL-4410`, with `invoice DN-4410.pdf`.
- Right: doubtful (SPEC.md), as `invoice FR-4410.pdf` is for `invoice DE-4410`.
- Got: "invoice 4410" is confirmed, and the exit code is 0.

**7. A plain heading asks for documents that came.**
- Input: `List of invoices:` ⏎ `4410` ⏎ `4411`, with `inv 4410.pdf` and `inv 4411.pdf`.
- Right: both confirmed, as they are under `Invoices:`.
- Got: "List 4410" and "List 4411" are requested, and both files are extras. `photocopy of B/L 7701`
  likewise requests "photocopy 7701" beside `BL 7701.pdf`.

### For the owner to decide
README.md or NOTES.md allows each of these, but they could hurt. All but the last exit with 0.

Outdated figures pass. The list is `invoice 4411`, and v1 answers it:
- `inv 4411 v1.pdf` is confirmed beside a v2 that's empty, a broken link or still downloading.
- It's confirmed beside `inv 4411 v2 (1).pdf`, `inv_4411_v2.pdf` or `inv 4411 v2.pages`, which is then
  a plain extra. So is the older of `v1 signed` and `v2 signed`, of `rev. 1` and `rev. 2`, and of
  `v1.xlsx.pdf` and `v2.xlsx.pdf`. Should a file be doubtful if a spare seems to be later?
- `Archive/inv 4411 v1.pdf` is confirmed in preference to `inv 4411 v2.pdf`.
- `inv 4411 v1 signed.pdf` is confirmed even while `inv 4411 v1.pdf` is shown as replaced by v2.
- An accept for v1 still holds once v2 has come, with no CHECK. With `two packing lists`, the accepted
  file and its later version then answer both.

A missing document passes:
- `two packing lists` are both confirmed by `PL v1.pdf` and `PL v2 (1).pdf`, or by `PL v2.pdf` and
  `Copy of PL v2.pdf`. So they are by just `PL cases 101-150.pdf`, `PL 2026-2027.pdf` or `PL 20ft &
  40ft.pdf`.
- Invoice 4411 is confirmed by `inv 4410-4412 (4411 missing).pdf`, by `inv 4410, 11 ctn.pdf` and by
  `Invoice for PO 4411.pdf`. `inv 4410 payment receipt.pdf` confirms invoice 4410.
- `invoice 4410 - test report`, `invoice 4410 / test report` and `invoice 4410 as well as test report`
  expect no test report, and get no CHECK.
- `packing list and COO for invoices 4410 to 4412` and `2 x (invoice + packing list)` each expect only
  one packing list, and get no CHECK.

A list that spans the new year is misread:
- `invoices 2026-118 and 2027-003` expects 94 invoices, with no remark. With both files there, 93 are
  doubtful.
