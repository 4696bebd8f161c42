// These tests run the real main on a simulated machine, and look at its inputs, options and errors.
// Those in end_to_end/ run it the same way, and look at what the report says.
import server/scenarios { CommandResult, run_command, start_command, write_file }

// Runs a test's commands on a machine with the list in "list" and these files in "box".
pub fn with_shipment(list: Str, paths: [Text], scene: fn()) {
  scenarios.run(main, autostart: false, files: [], () => {
    write_file("list", list)
    for path in paths { write_file("box/{path}", "%PDF") }
    scene()
  })
}

pub const all_clear =
  "1 expected: 1 confirmed, 0 doubtful, 0 to request\n\nConfirmed\n  invoice 7  inv 7.pdf\n"

pub fn failure(message: Str) -> CommandResult {
  CommandResult { exit_code: 2, stderr: "covercheck: {message}\n" }
}

test "a shipment with something in every section" with scenarios {
  list = "Dear Ann,\ninvoices 4410 to 4416 and two packing lists\n"
  paths: List<Text> = [
    "Invoices/4410.pdf", "inv 4411-4412.pdf", "INV_4431.pdf", "inv 4416+4500.pdf", "PL.pdf",
    "menu.doc",
  ]
  with_shipment(list, paths, () => {
    write_file("box/inv 4414.pdf", "")
    report = """
      9 expected: 5 confirmed, 1 doubtful, 3 to request

      Confirmed
        invoice 4410           Invoices/4410.pdf
        invoice 4411           inv 4411-4412.pdf
        invoice 4412           inv 4411-4412.pdf
        invoice 4416           inv 4416+4500.pdf
        packing list (1 of 2)  PL.pdf

      Doubtful
        invoice 4413  INV_4431.pdf
                      - the file's number is 4431: two digits are swapped

      Extras
        inv 4416+4500.pdf  also holds invoice 4500
        menu.doc

      Unusable
        inv 4414.pdf  it's empty

      About the list
        line 1: "Dear Ann," isn't read as a document

      To request
        invoice 4414
        invoice 4415
        packing list (2 of 2)

      """
    expect run_command("list box") == CommandResult { exit_code: 1, stdout: report }
  })
}

test "a file's name can't forge a line of the report" with scenarios {
  with_shipment("invoice 7", ["inv 7.pdf", "x\nTo request\u{1b}[2J"], () => {
    expect run_command("list box").stdout
      == "{all_clear}\nExtras\n  x\u{fffd}To request\u{fffd}[2J\n"
  })
}

test "a line that may hide a document isn't all clear" with scenarios {
  with_shipment("invoices", ["inv 7.pdf"], () => {
    result = run_command("list box")
    expect result.exit_code == 1
      and result.stdout.contains("line 1: CHECK: it doesn't say how many")
  })
}

test "the requests alone, with a warning if they may not be all" with scenarios {
  with_shipment("inv 4411-4413, COO", ["inv 4411.pdf"], () => {
    expect run_command("--requests list box") == CommandResult {
      exit_code: 1,
      stdout: "invoice 4412\ninvoice 4413\ncertificate of origin\n",
    }

    write_file("box/inv 4431.pdf", "%PDF")
    expect run_command("-r list box") == CommandResult {
      exit_code: 1,
      stdout: "invoice 4412\ncertificate of origin\n",
      stderr: "covercheck: there may be more to request, so see the full report\n",
    }
  })
}

test "the list may come from Windows, from a pipe or from the folder itself" with scenarios {
  with_shipment("\u{feff}1. invoice 7\r\n", ["inv 7.pdf"], () => {
    expect run_command("list box") == CommandResult { stdout: all_clear }
    expect run_command("- box", input: "invoice 7") == CommandResult { stdout: all_clear }
    write_file("box/list.txt", "invoice 7")
    expect run_command("box/list.txt box") == CommandResult { stdout: all_clear }
  })
}

test "input that can't be used gives no report" with scenarios {
  with_shipment("invoice 7", ["inv 7.pdf"], () => {
    expect run_command("gone box") == failure("gone: no such file or folder")
    expect run_command("list gone") == failure("gone: no such file or folder")
    expect run_command("- box", input: "Dear Ann,\n") == failure("-: it lists no documents")
    expect run_command("- box", input: ['i', 0xe9]) == failure("-: it isn't UTF-8 text")
    expect run_command("- box", input: ['i', 0, 'n', 0]) == failure("-: it isn't UTF-8 text")
    expect run_command("list").exit_code == 2
  })
}

test "a reader that goes away ends the tool quietly" with scenarios {
  with_shipment("invoice 7", ["inv 7.pdf"], () => {
    process = start_command("list box")
    process.close_output()
    expect process.wait_for_exit(1m) == 141
  })
}

test "the desk's abbreviations apply to the list and to the files" with scenarios {
  with_shipment("RG 7", ["fac_7.pdf"], () => {
    expect run_command("list box").exit_code == 1
    write_file("box/desk.txt", "rg, fac = invoice\n")
    expect run_command("-a box/desk.txt list box")
      == CommandResult { stdout: all_clear.replace("inv 7.pdf", "fac_7.pdf") }
  })
}

test "a bad abbreviations file is an error" with scenarios {
  with_shipment("invoice 7", ["inv 7.pdf"], () => {
    expect run_command("-a desk list box") == failure("desk: no such file or folder")
    write_file("desk", "rg = invoice\nrg = packing list")
    expect run_command("-a desk list box")
      == failure("desk: line 2: an earlier line gives this abbreviation another meaning")
  })
}
