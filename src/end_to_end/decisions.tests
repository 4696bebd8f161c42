// Whole reports, with the clerk's decisions and questions.
import server/scenarios { CommandResult, run_command, write_file }
import ../main { all_clear, failure, with_shipment }

test "accepted and waived documents are counted apart, and are all clear" with scenarios {
  list = "invoices 4410 and 4412\npacking list 4410\ncertificate of origin\ninsurance certificate\n"
  decided = """
    # checked by eye
    accept invoice 4412 = INV4421.pdf [5 bytes]
    accept packing list 4410 = INV4410_PL.pdf

    accept certificate of origin = Form E.pdf
    accept invoice 4410 = inv 4410.pdf
    waive insurance certificate

    """
  with_shipment(list, [], () => {
    write_file("box/inv 4410.pdf", "scan\n")
    write_file("box/INV4421.pdf", "scan\n")
    write_file("box/INV4410_PL.pdf", "scan\n")
    write_file("box/Form E.pdf", "scan\n")
    write_file("box/decisions.txt", decided)
    report = """
      5 expected: 1 confirmed, 0 doubtful, 0 to request, 3 accepted, 1 waived

      Confirmed
        invoice 4410  inv 4410.pdf

      Doubtful, but accepted
        invoice 4412           INV4421.pdf
                               - the file's number is 4421: two digits are swapped
        packing list 4410      INV4410_PL.pdf
                               - the file may be another kind of document
        certificate of origin  Form E.pdf
                               - the name doesn't match

      Waived
        insurance certificate

      """
    expect run_command("--decisions box/decisions.txt list box") == CommandResult { stdout: report }
  })
}

test "a rejected file leaves its document to the next best, or to be requested" with scenarios {
  list = "invoice 4412\ntwo packing lists\n"
  decided = """
    reject invoice 4412 = inv 4412 draft.pdf
    reject packing list (1 of 2) = PL Acme.pdf

    """
  with_shipment(list, [], () => {
    write_file("box/INV4421.pdf", "scan\n")
    write_file("box/inv 4412 draft.pdf", "scan\n")
    write_file("box/PL Acme.pdf", "scan\n")
    write_file("decisions.txt", decided)
    report = """
      3 expected: 0 confirmed, 1 doubtful, 2 to request

      Doubtful
        invoice 4412  INV4421.pdf
                      - the file's number is 4421: two digits are swapped

      Extras
        PL Acme.pdf
        inv 4412 draft.pdf

      To request
        packing list (1 of 2)
        packing list (2 of 2)

      """
    expect run_command("--decisions decisions.txt list box")
      == CommandResult { exit_code: 1, stdout: report }
  })
}

test "the requests have what was rejected, and not what was waived" with scenarios {
  list = "invoices 4410 to 4412\nbill of lading\ninsurance certificate\n"
  decided = """
    reject invoice 4411 = inv 4410-4412.pdf
    waive bill of lading

    """
  with_shipment(list, [], () => {
    write_file("box/inv 4410-4412.pdf", "scan\n")
    write_file("decisions.txt", decided)
    report = """
      invoice 4411
      insurance certificate

      """
    expect run_command("--requests --decisions decisions.txt list box")
      == CommandResult { exit_code: 1, stdout: report }
  })
}

test "a decision outranks a sure match" with scenarios {
  list = "invoices 4410 and 5520\nbill of lading\n"
  decided = """
    accept invoice 5520 = inv 4410.pdf
    waive bill of lading

    """
  with_shipment(list, [], () => {
    write_file("box/inv 4410.pdf", "scan\n")
    write_file("box/BL.pdf", "scan\n")
    write_file("decisions.txt", decided)
    report = """
      3 expected: 1 confirmed, 0 doubtful, 1 to request, 1 accepted

      Confirmed
        bill of lading  BL.pdf

      Doubtful, but accepted
        invoice 5520  inv 4410.pdf
                      - the name doesn't match

      To request
        invoice 4410

      """
    expect run_command("--decisions decisions.txt list box")
      == CommandResult { exit_code: 1, stdout: report }
  })
}

test "a file that holds only one of two is accepted for one and rejected for the other"
    with scenarios {
  accept = "accept packing list (1 of 2) = 2 packing lists.pdf [4 bytes]\n"
  reject = "reject packing list (2 of 2) = 2 packing lists.pdf [4 bytes]\n"
  decided = each(accept + reject, reject + accept)
  with_shipment("two packing lists\n", ["2 packing lists.pdf"], () => {
    write_file("decisions.txt", decided)
    expect run_command("--decisions decisions.txt --requests list box")
      == CommandResult { exit_code: 1, stdout: "packing list (2 of 2)\n" }
  })
}

test "a decision that can't be obeyed gets a CHECK" with scenarios {
  list = "invoices 4412 and 5520\ncertificate of origin\n"
  decided = """
    accept invoice 4412 = INV4421.pdf [5 bytes]
    accept invoice 5520 = inv 5520.pdf
    # from last week
    waive invoice 9000
    reject certificate of origin = COO.pdf [900 bytes]

    """
  with_shipment(list, [], () => {
    write_file("box/INV4421.pdf", "second scan\n")
    write_file("box/inv 5520.pdf", "")
    write_file("box/COO.pdf", "scan\n")
    write_file("decisions.txt", decided)
    report = """
      3 expected: 1 confirmed, 1 doubtful, 1 to request

      Confirmed
        certificate of origin  COO.pdf

      Doubtful
        invoice 4412  INV4421.pdf
                      - the file's number is 4421: two digits are swapped

      Unusable
        inv 5520.pdf  it's empty

      About the decisions
        line 1: CHECK: the file's size has changed
        line 2: CHECK: no usable file has that path
        line 4: CHECK: no such document is expected
        line 5: CHECK: the file's size has changed

      To request
        invoice 5520

      """
    expect run_command("--decisions decisions.txt list box")
      == CommandResult { exit_code: 1, stdout: report }
  })
}

test "a decision that conflicts with an earlier one gets a CHECK" with scenarios {
  list = "invoice 4410\npacking list 4410\ncertificate of origin\ninsurance certificate\n"
  decided = """
    accept invoice 4410 = CI_PL_4410.pdf
    accept packing list 4410 = CI_PL_4410.pdf
    accept certificate of origin = scan.pdf
    accept insurance certificate = scan.pdf
    reject certificate of origin = scan.pdf
    waive insurance certificate

    """
  with_shipment(list, [], () => {
    write_file("box/CI_PL_4410.pdf", "scan\n")
    write_file("box/scan.pdf", "scan\n")
    write_file("decisions.txt", decided)
    report = """
      4 expected: 1 confirmed, 0 doubtful, 0 to request, 2 accepted, 1 waived

      Confirmed
        invoice 4410  CI_PL_4410.pdf

      Doubtful, but accepted
        packing list 4410      CI_PL_4410.pdf
                               - the name doesn't clearly say that the file holds several documents
        certificate of origin  scan.pdf
                               - the name doesn't match

      Waived
        insurance certificate

      About the decisions
        line 4: CHECK: it conflicts with an earlier line
        line 5: CHECK: it conflicts with an earlier line

      """
    expect run_command("--decisions decisions.txt list box")
      == CommandResult { exit_code: 1, stdout: report }
  })
}

test "a decision's CHECK alone isn't all clear, and follows the list's remarks" with scenarios {
  with_shipment("Dear Ann,\ninvoice 7", ["inv 7.pdf"], () => {
    write_file("d", "\u{feff}waive invoice 8\r\n")
    remarks = """
      About the list
        line 1: "Dear Ann," isn't read as a document

      About the decisions
        line 1: CHECK: no such document is expected

      """
    expect run_command("--decisions d list box")
      == CommandResult { exit_code: 1, stdout: "{all_clear}\n{remarks}" }
    expect run_command("--requests --decisions d list box") == CommandResult {
      exit_code: 1,
      stderr: "covercheck: there may be more to request, so see the full report\n",
    }
  })
}

test "a bad file of decisions is an error" with scenarios {
  with_shipment("invoice 4412\n", ["INV4421.pdf"], () => {
    command = "--decisions d list box"
    expect run_command(command) == failure("d: no such file or folder")
    write_file("d", ['#', 0xe9])
    expect run_command(command) == failure("d: it isn't UTF-8 text")
    write_file("d", "# checked\naccept invoice 4412\n")
    expect run_command(command)
      == failure("d: line 2: expected accept TITLE = PATH, reject TITLE = PATH or waive TITLE")
  })
}

test "the file of decisions is left out of the folder, even if it's empty or hidden"
    with scenarios {
  (name, text) = (each("invoice 7.txt", ".decisions"), each("", "waive invoice 7"))
  with_shipment("invoice 7", ["inv 7.pdf"], () => {
    write_file("box/{name}", text)
    expect run_command("--decisions 'box/{name}' list box") == CommandResult { stdout: all_clear }
  })
}

test "the questions are the doubtful matches that are left" with scenarios {
  list =
    "invoice 4410\ninvoice 4412\npacking list 4410\nbill of lading 7701\ncertificate of origin\n"
  decided = """
    accept packing list 4410 = INV4410_PL.pdf [5 bytes]
    ? bill of lading 7701 = BL 7701 draft.pdf [6 bytes]

    """
  with_shipment(list, [], () => {
    write_file("box/inv 4410.pdf", "scan\n")
    write_file("box/Scans/INV4421.pdf", "second scan\n")
    write_file("box/INV4410_PL.pdf", "scan\n")
    write_file("box/BL 7701 draft.pdf", "draft\n")
    write_file("decisions.txt", decided)
    report = """
      ? invoice 4412 = Scans/INV4421.pdf [12 bytes]
      ? bill of lading 7701 = BL 7701 draft.pdf [6 bytes]

      """
    expect run_command("--questions --decisions decisions.txt list box")
      == CommandResult { exit_code: 1, stdout: report }
  })
}

test "no doubts make no questions, and they can't be had with the requests" with scenarios {
  with_shipment("invoice 7", ["inv 7.pdf"], () => {
    expect run_command("--questions list box") == CommandResult {}
    expect run_command("--questions - box", input: "packing list") == CommandResult { exit_code: 1 }
    both = run_command("--questions --requests list box")
    expect both.exit_code == 2 and both.stdout.is_empty()
    expect both.stderr.contains("--requests and --questions can't be used together")
  })
}

test "a question can be answered, whatever its title and path have in them" with scenarios {
  title = each("packing list", "packing list (cartons 1, = 50)")
  path = each(
    " PL draft ",
    "PL = draft.pdf",
    "PL draft [4 bytes]",
    "PL  draft\n\u{202e}.pdf\r",
    "# ?/PL draft é.pdf",
  )
  with_shipment(title, [path], () => {
    question = run_command("--questions list box").stdout
    expect question.starts_with("? {title} = ") and question.lines().size == 1
    write_file("d", "accept{question[1..]}")
    expect run_command("--requests --decisions d list box") == CommandResult {}
    write_file("d", "reject{question[1..]}")
    expect run_command("--requests --decisions d list box")
      == CommandResult { exit_code: 1, stdout: "{title}\n" }
  })
}
