// Whole reports, for the ways in which files may be named.
import server/scenarios { CommandResult, run_command }
import ../main { with_shipment }

test "a spare copy doesn't hide a missing invoice" with scenarios {
  paths: List<Text> = ["inv 4410.pdf", "inv 4410.xlsx", "inv 4411.pdf", "inv 4411.xlsx"]
  with_shipment("invoices 4410 to 4413\n", paths, () => {
    expect run_command("--requests list box")
      == CommandResult { exit_code: 1, stdout: "invoice 4412\ninvoice 4413\n" }
  })
}

test "a spare draft is an extra, while an unlisted near number is still doubtful" with scenarios {
  paths: List<Text> = ["inv 4411.pdf", "inv 4411 draft.pdf", "inv 4431.pdf"]
  with_shipment("invoices 4411 to 4413\n", paths, () => {
    report = """
      3 expected: 1 confirmed, 1 doubtful, 1 to request

      Confirmed
        invoice 4411  inv 4411.pdf

      Doubtful
        invoice 4413  inv 4431.pdf
                      - the file's number is 4431: two digits are swapped

      Extras
        inv 4411 draft.pdf

      To request
        invoice 4412

      """
    expect run_command("list box") == CommandResult { exit_code: 1, stdout: report }
  })
}

test "one document sent twice doesn't count as two" with scenarios {
  list = "invoice 4410\ntwo packing lists\ntwo delivery notes\n"
  paths: List<Text> = [
    "inv 4410.pdf", "inv 4410 (1).pdf", "PL.pdf", "PL.xlsx", "DN (1).pdf", "DN (2).pdf",
  ]
  with_shipment(list, paths, () => {
    report = """
      5 expected: 4 confirmed, 1 doubtful, 0 to request

      Confirmed
        invoice 4410            inv 4410.pdf
        packing list (1 of 2)   PL.pdf
        delivery note (1 of 2)  DN (1).pdf
        delivery note (2 of 2)  DN (2).pdf

      Doubtful
        packing list (2 of 2)  PL.xlsx
                               - it may be a copy of PL.pdf

      Extras
        inv 4410 (1).pdf

      """
    expect run_command("list box") == CommandResult { exit_code: 1, stdout: report }
  })
}

test "paperwork about a document doesn't pass for it" with scenarios {
  list = "bill of lading 7701\ncertificate of origin\nletter of instruction\npacking list\n"
  paths: List<Text> = [
    "BL 7701 instructions.pdf",
    "COO application.pdf",
    "shippers letter of instruction.pdf",
    "packing declaration.pdf",
    "picking list.pdf",
  ]
  with_shipment(list, paths, () => {
    report = """
      4 expected: 1 confirmed, 2 doubtful, 1 to request

      Confirmed
        letter of instruction  shippers letter of instruction.pdf

      Doubtful
        bill of lading 7701    BL 7701 instructions.pdf
                               - the name says "instructions"
        certificate of origin  COO application.pdf
                               - the name says "application"

      Extras
        packing declaration.pdf
        picking list.pdf

      To request
        packing list

      """
    expect run_command("list box") == CommandResult { exit_code: 1, stdout: report }
  })
}

test "such paperwork is confirmed where the list asks for it" with scenarios {
  list = "bill of lading\npacking list\npacking declaration\nCOO application\n"
  paths: List<Text> = [
    "BL instructions.pdf",
    "BL.pdf",
    "packing declaration.pdf",
    "packing list.pdf",
    "COO application.pdf",
  ]
  with_shipment(list, paths, () => {
    report = """
      4 expected: 4 confirmed, 0 doubtful, 0 to request

      Confirmed
        bill of lading                       BL.pdf
        packing list                         packing list.pdf
        packing declaration                  packing declaration.pdf
        certificate of origin (application)  COO application.pdf

      Extras
        BL instructions.pdf

      """
    expect run_command("list box") == CommandResult { stdout: report }
  })
}

test "a superseded invoice or a template isn't confirmed" with scenarios {
  list = "invoice 4410\nbill of lading 7701\n"
  paths: List<Text> = ["Superseded/inv 4410.pdf", "BL 7701 template.pdf"]
  with_shipment(list, paths, () => {
    report = """
      2 expected: 0 confirmed, 2 doubtful, 0 to request

      Doubtful
        invoice 4410         Superseded/inv 4410.pdf
                             - the name says "superseded"
        bill of lading 7701  BL 7701 template.pdf
                             - the name says "template"

      """
    expect run_command("list box") == CommandResult { exit_code: 1, stdout: report }
  })
}

test "one supplier's invoice doesn't pass for another's" with scenarios {
  list = "invoice 10 (Acme)\ninvoice 10 (Bolt)\n"
  paths: List<Text> = ["Bolt/inv 10.pdf", "Bolt/inv 10 signed.pdf"]
  with_shipment(list, paths, () => {
    expect run_command("--requests list box")
      == CommandResult { exit_code: 1, stdout: "invoice 10 (Acme)\n" }
  })
}

test "an invoice's packing list doesn't pass for the invoice" with scenarios {
  list = "invoices 4410, 5520 and 6630\npacking lists 5520 and 6630\n"
  paths: List<Text> = [
    "INV4410_PL.pdf",
    "INV5520_PL.pdf",
    "INV6630.pdf",
    "Invoice 6630 - packing list.pdf",
  ]
  with_shipment(list, paths, () => {
    report = """
      5 expected: 1 confirmed, 3 doubtful, 1 to request

      Confirmed
        invoice 6630  INV6630.pdf

      Doubtful
        invoice 4410       INV4410_PL.pdf
                           - the file may be another kind of document
        packing list 5520  INV5520_PL.pdf
                           - the file may be another kind of document
        packing list 6630  Invoice 6630 - packing list.pdf
                           - the file may be another kind of document

      To request
        invoice 5520

      """
    expect run_command("list box") == CommandResult { exit_code: 1, stdout: report }
  })
}

test "a sheet's number in a name isn't a second document" with scenarios {
  list = "two packing lists\ntwo delivery notes\n"
  paths: List<Text> = ["PL 4410, 1 of 2.pdf", "DN 5510, 11.pdf"]
  with_shipment(list, paths, () => {
    report = """
      4 expected: 3 confirmed, 0 doubtful, 1 to request

      Confirmed
        packing list (1 of 2)   PL 4410, 1 of 2.pdf
        delivery note (1 of 2)  DN 5510, 11.pdf
        delivery note (2 of 2)  DN 5510, 11.pdf

      To request
        packing list (2 of 2)

      """
    expect run_command("list box") == CommandResult { exit_code: 1, stdout: report }
  })
}
