// Whole reports, for folders with several versions of a file.
import server/scenarios { CommandResult, run_command, write_file }
import ../main { with_shipment }

test "the latest version answers, and one without a mark is the oldest" with scenarios {
  paths: List<Text> = ["inv 4410.pdf", "inv 4410 rev2.pdf", "inv 4411 v1.pdf", "inv 4411 v2.pdf"]
  with_shipment("invoices 4410 and 4411\n", paths, () => {
    report = """
      2 expected: 2 confirmed, 0 doubtful, 0 to request

      Confirmed
        invoice 4410  inv 4410 rev2.pdf
        invoice 4411  inv 4411 v2.pdf

      Extras
        inv 4410.pdf     replaced by inv 4410 rev2.pdf
        inv 4411 v1.pdf  replaced by inv 4411 v2.pdf

      """
    expect run_command("list box") == CommandResult { stdout: report }
  })
}

test "versions go by their numbers, whatever their marks and extensions" with scenarios {
  paths: List<Text> = ["BL 7701 - Rev.2.pdf", "BL 7701 version 9.docx", "BL 7701_rev10.pdf"]
  with_shipment("B/L 7701\n", paths, () => {
    report = """
      1 expected: 1 confirmed, 0 doubtful, 0 to request

      Confirmed
        bill of lading 7701  BL 7701_rev10.pdf

      Extras
        BL 7701 - Rev.2.pdf     replaced by BL 7701_rev10.pdf
        BL 7701 version 9.docx  replaced by BL 7701_rev10.pdf

      """
    expect run_command("list box") == CommandResult { stdout: report }
  })
}

test "two versions don't count as two documents" with scenarios {
  paths: List<Text> = ["PL v1.pdf", "PL v2.pdf"]
  with_shipment("two packing lists\n", paths, () => {
    report = """
      2 expected: 1 confirmed, 0 doubtful, 1 to request

      Confirmed
        packing list (1 of 2)  PL v2.pdf

      Extras
        PL v1.pdf  replaced by PL v2.pdf

      To request
        packing list (2 of 2)

      """
    expect run_command("list box") == CommandResult { exit_code: 1, stdout: report }
  })
}

test "files in different folders aren't versions of each other" with scenarios {
  paths: List<Text> = ["Acme/PL v1.pdf", "Bolt/PL v2.pdf"]
  with_shipment("two packing lists\n", paths, () => {
    report = """
      2 expected: 2 confirmed, 0 doubtful, 0 to request

      Confirmed
        packing list (1 of 2)  Acme/PL v1.pdf
        packing list (2 of 2)  Bolt/PL v2.pdf

      """
    expect run_command("list box") == CommandResult { stdout: report }
  })
}

test "only the latest version is asked about" with scenarios {
  paths: List<Text> = ["inv 4421 v1.pdf", "inv 4421 v2.pdf"]
  with_shipment("invoice 4412\n", paths, () => {
    report = """
      ? invoice 4412 = inv 4421 v2.pdf [4 bytes]

      """
    expect run_command("--questions list box") == CommandResult { exit_code: 1, stdout: report }
  })
}

test "a combined file and an unlisted one have versions too" with scenarios {
  paths: List<Text> = ["inv 4410-4411 v1.pdf", "inv 4410-4411 v2.pdf", "menu v2.pdf", "menu.pdf"]
  with_shipment("invoices 4410 and 4411\n", paths, () => {
    report = """
      2 expected: 2 confirmed, 0 doubtful, 0 to request

      Confirmed
        invoice 4410  inv 4410-4411 v2.pdf
        invoice 4411  inv 4410-4411 v2.pdf

      Extras
        inv 4410-4411 v1.pdf  replaced by inv 4410-4411 v2.pdf
        menu v2.pdf
        menu.pdf              replaced by menu v2.pdf

      """
    expect run_command("list box") == CommandResult { stdout: report }
  })
}

test "versions that tie for latest are matched as usual" with scenarios {
  paths: List<Text> = ["inv 4410 v1.pdf", "inv 4410 v2.pdf", "inv 4410 v2.xlsx"]
  with_shipment("invoice 4410\n", paths, () => {
    report = """
      1 expected: 1 confirmed, 0 doubtful, 0 to request

      Confirmed
        invoice 4410  inv 4410 v2.pdf

      Extras
        inv 4410 v1.pdf   replaced by inv 4410 v2.pdf
        inv 4410 v2.xlsx

      """
    expect run_command("list box") == CommandResult { stdout: report }
  })
}

test "an older version that's accepted is shown with its replacement" with scenarios {
  with_shipment("invoice 7", ["inv 7 v1.pdf", "inv 7 v2.pdf"], () => {
    write_file("d", "accept invoice 7 = inv 7 v1.pdf\n")
    report = """
      1 expected: 0 confirmed, 0 doubtful, 0 to request, 1 accepted

      Doubtful, but accepted
        invoice 7  inv 7 v1.pdf
                   - it's replaced by inv 7 v2.pdf

      Extras
        inv 7 v2.pdf

      """
    expect run_command("--decisions d list box") == CommandResult { stdout: report }
  })
}

test "an empty later version is unusable, and replaces nothing" with scenarios {
  with_shipment("invoice 7", ["inv 7.pdf"], () => {
    write_file("box/inv 7 v2.pdf", "")
    report = """
      1 expected: 0 confirmed, 1 doubtful, 0 to request

      Doubtful
        invoice 7  inv 7.pdf
                   - a later version is unusable: inv 7 v2.pdf

      Unusable
        inv 7 v2.pdf  it's empty

      """
    expect run_command("list box") == CommandResult { exit_code: 1, stdout: report }

    write_file("d", "accept invoice 7 = inv 7.pdf\n")
    accepted = report
      .replace("1 doubtful, 0 to request", "0 doubtful, 0 to request, 1 accepted")
      .replace("Doubtful", "Doubtful, but accepted")
    expect run_command("--decisions d list box") == CommandResult { stdout: accepted }

    write_file("d", "reject invoice 7 = inv 7.pdf\n")
    expect run_command("--requests --decisions d list box")
      == CommandResult { exit_code: 1, stdout: "invoice 7\n" }
  })
}

test "the latest usable version is doubtful beside an empty later one" with scenarios {
  list = "invoices 4410 and 4411\n"
  paths: List<Text> = ["inv 4410 v2.pdf", "inv 4411.pdf", "inv 4411 v1.pdf"]
  with_shipment(list, paths, () => {
    write_file("box/inv 4410 v1.pdf", "")
    write_file("box/inv 4411 v2.pdf", "")
    report = """
      2 expected: 1 confirmed, 1 doubtful, 0 to request

      Confirmed
        invoice 4410  inv 4410 v2.pdf

      Doubtful
        invoice 4411  inv 4411 v1.pdf
                      - a later version is unusable: inv 4411 v2.pdf

      Extras
        inv 4411.pdf  replaced by inv 4411 v1.pdf

      Unusable
        inv 4410 v1.pdf  it's empty
        inv 4411 v2.pdf  it's empty

      """
    expect run_command("list box") == CommandResult { exit_code: 1, stdout: report }
  })
}

test "a partial download only counts against an earlier version" with scenarios {
  list = "invoice 4411\npacking list\n"
  paths: List<Text> = [
    "inv 4411 v1.pdf",
    "inv 4411 v2.pdf.crdownload",
    "PL v2.pdf",
    "PL v2.pdf.crdownload",
  ]
  with_shipment(list, paths, () => {
    report = """
      ? invoice 4411 = inv 4411 v1.pdf [4 bytes]

      """
    expect run_command("--questions list box") == CommandResult { exit_code: 1, stdout: report }
  })
}
