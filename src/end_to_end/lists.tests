// Whole reports, for the ways in which a list may be worded.
import server/scenarios { CommandResult, run_command }
import ../main { with_shipment }

test "invoices that each come with a packing list" with scenarios {
  list = "invoices 4410 to 4412, each with packing list\n"
  with_shipment(list, ["inv 4410-4412.pdf", "PL 4410.pdf"], () => {
    report = """
      6 expected: 4 confirmed, 0 doubtful, 2 to request

      Confirmed
        invoice 4410       inv 4410-4412.pdf
        invoice 4411       inv 4410-4412.pdf
        invoice 4412       inv 4410-4412.pdf
        packing list 4410  PL 4410.pdf

      To request
        packing list 4411
        packing list 4412

      """
    expect run_command("list box") == CommandResult { exit_code: 1, stdout: report }
  })
}

test "a document for each invoice is requested where its own line is" with scenarios {
  list = "one packing list per invoice\ninvoices 4410 and 4411\na delivery note for each invoice\n"
  with_shipment(list, ["inv 4410.pdf", "PL 4411.pdf", "DN 4410.pdf"], () => {
    expect run_command("--requests list box") == CommandResult {
      exit_code: 1,
      stdout: "packing list 4410\ninvoice 4411\ndelivery note 4411\n",
    }
  })
}

test "one packing list per container isn't all clear" with scenarios {
  list = "invoice 4410\none packing list per container\n"
  with_shipment(list, ["inv 4410.pdf", "packing list container 1.pdf"], () => {
    expect run_command("--requests list box") == CommandResult {
      exit_code: 1,
      stderr: "covercheck: there may be more to request, so see the full report\n",
    }
  })
}

test "an invoice that's listed again with a description is one document" with scenarios {
  list = "invoices 4410 to 4412\ninvoice 4411 (corrected)\n"
  with_shipment(list, ["inv 4410.pdf", "inv 4411.pdf", "inv 4412.pdf"], () => {
    report = """
      3 expected: 3 confirmed, 0 doubtful, 0 to request

      Confirmed
        invoice 4410  inv 4410.pdf
        invoice 4411  inv 4411.pdf
        invoice 4412  inv 4412.pdf

      About the list
        line 2: invoice 4411 (corrected) is listed again, and is expected only once

      """
    expect run_command("list box") == CommandResult { stdout: report }
  })
}

test "the first mention keeps its title, and differing descriptions stay two" with scenarios {
  list = "invoice 4411 (corrected)\ninvoices 4410 to 4412\ninvoice 10 (Acme)\ninvoice 10 (Bolt)\n"
  with_shipment(list, ["inv 4410.pdf", "Acme/inv 10.pdf"], () => {
    expect run_command("--requests list box") == CommandResult {
      exit_code: 1,
      stdout: "invoice 4411 (corrected)\ninvoice 4412\ninvoice 10 (Bolt)\n",
    }
  })
}

test "dates and weights aren't documents" with scenarios {
  list = """
    B/L 556677, ETA 14 Feb 2027
    invoice 4410, ETD 14/01
    packing list, 12 pallets, 4500 kg
    delivery note for 3 containers

    """
  with_shipment(list, ["BL 556677.pdf", "inv 4410.pdf", "packing list.pdf", "DN.pdf"], () => {
    report = """
      4 expected: 4 confirmed, 0 doubtful, 0 to request

      Confirmed
        bill of lading 556677  BL 556677.pdf
        invoice 4410           inv 4410.pdf
        packing list           packing list.pdf
        delivery note          DN.pdf

      """
    expect run_command("list box") == CommandResult { stdout: report }
  })
}

test "numbers that start with a year aren't ranges" with scenarios {
  list = "invoices 2027-041 and 2027-042\ndelivery notes 5510-11, 5520-21\n"
  paths: List<Text> = ["inv 2027-041.pdf", "DN 5510.pdf", "DN 5511.pdf", "DN 5520.pdf"]
  with_shipment(list, paths, () => {
    expect run_command("--requests list box")
      == CommandResult { exit_code: 1, stdout: "invoice 2027-042\ndelivery note 5521\n" }
  })
}

test "numbers that start with their kind's abbreviation are one run" with scenarios {
  list = """
    three invoices: INV-4410, INV-4411, INV-4412
    Delivery notes:
    DN-5510
    DN5511
    """
  paths: List<Text> = ["INV-4410.pdf", "INV-4411.pdf", "INV-4412.pdf", "DN-5510.pdf", "DN5511.pdf"]
  with_shipment(list, paths, () => {
    report = """
      5 expected: 5 confirmed, 0 doubtful, 0 to request

      Confirmed
        invoice 4410        INV-4410.pdf
        invoice 4411        INV-4411.pdf
        invoice 4412        INV-4412.pdf
        delivery note 5510  DN-5510.pdf
        delivery note 5511  DN5511.pdf

      """
    expect run_command("list box") == CommandResult { stdout: report }
  })
}

test "words after a full stop may be another document" with scenarios {
  list = "Invoice 4410. Test report.\nInv. No. 4411. Signed packing list.\n"
  paths: List<Text> = ["inv 4410.pdf", "inv 4411.pdf", "PL.pdf"]
  with_shipment(list, paths, () => {
    report = """
      3 expected: 3 confirmed, 0 doubtful, 0 to request

      Confirmed
        invoice 4410 (Test report)  inv 4410.pdf
        invoice 4411                inv 4411.pdf
        packing list                PL.pdf

      About the list
        line 1: CHECK: "Test report" may be another document

      """
    expect run_command("list box") == CommandResult { exit_code: 1, stdout: report }
  })
}

test "a document in a line's second sentence is requested" with scenarios {
  list = "B/L 7701 to follow. Invoice 4410 attached.\n"
  paths: List<Text> = ["BL 7701.pdf"]
  with_shipment(list, paths, () => {
    report = """
      2 expected: 1 confirmed, 0 doubtful, 1 to request

      Confirmed
        bill of lading 7701  BL 7701.pdf

      To request
        invoice 4410

      """
    expect run_command("list box") == CommandResult { exit_code: 1, stdout: report }
  })
}

test "each sentence names its own documents, whatever stops its abbreviations have" with scenarios {
  list = "B/L 7701 dated 5 Jan 2027. Invoice 4410 for USD 1,500.00."
    + " Packing list for Comm. Inv. 4410. COO to follow! Delivery note 5510 attached.\n"
  paths: List<Text> = ["BL 7701.pdf"]
  with_shipment(list, paths, () => {
    report = """
      invoice 4410
      packing list 4410
      certificate of origin
      delivery note 5510

      """
    expect run_command("--requests list box") == CommandResult { exit_code: 1, stdout: report }
  })
}

test "a number after a description or a date and a slash or a dash is expected" with scenarios {
  list = """
    invoices 4410, 4411 for Acme / 4412, 4413 for Bolt
    delivery notes 5510 and 5511 dated 5 Jan - 5512 dated 6 Jan
    """
  paths: List<Text> = ["inv 4410.pdf", "inv 4411.pdf", "inv 4413.pdf", "DN 5510.pdf", "DN 5511.pdf"]
  with_shipment(list, paths, () => {
    report = """
      invoice 4412
      delivery note 5512

      """
    expect run_command("--requests list box") == CommandResult { exit_code: 1, stdout: report }
  })
}

test "a number that's lost beside its neighbors gets a CHECK" with scenarios {
  list = """
    invoices 4410 to 4412, all signed except 4411
    delivery notes 5510 to 5512 except 5511
    credit note 4413 for invoice 4410
    """
  paths: List<Text> = [
    "inv 4410.pdf",
    "inv 4412.pdf",
    "DN 5510.pdf",
    "DN 5512.pdf",
    "credit note 4413.pdf",
  ]
  with_shipment(list, paths, () => {
    report = """
      5 expected: 5 confirmed, 0 doubtful, 0 to request

      Confirmed
        invoice 4410        inv 4410.pdf
        invoice 4412        inv 4412.pdf
        delivery note 5510  DN 5510.pdf
        delivery note 5512  DN 5512.pdf
        credit note 4413    credit note 4413.pdf

      About the list
        line 1: CHECK: 4411 isn't taken as the number of an expected document

      """
    expect run_command("list box") == CommandResult { exit_code: 1, stdout: report }
  })
}
