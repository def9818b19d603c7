// The book's file, when it's damaged, when the disk fails and when two runs want it at once.
import server/scenarios {
  check_all_or_nothing, check_concurrent, read_file_bytes, run_command, write_file,
}
import ../main { first_run, invoice_through, refused, with_ledger }
import ./ledgers { after_september, october_with_m7_put_right, september }

const second_run = "invoice ledger.csv --book book --through 2026-10-31"

test "a file that isn't an intact book is refused, and is left as it is" with scenarios {
  after_september(() => {
    intact = read_file_bytes("book") else panic("the book was saved")
    edited = intact.replace("528.00", "128.00")
    for contents in [[], copy september.bytes, copy intact[..intact.size - 1], edited] {
      write_file("book", contents)
      damaged = refused("book isn't an intact book of invoices")
      expect invoice_through("2026-10-31", september) == damaged
      expect run_command("reprint book 3") == damaged
      expect run_command(first_run).exit_code == 2
      expect read_file_bytes("book") == contents
    }
  })
}

test "a ledger that's given as the book is refused" with scenarios {
  with_ledger(september, () => {
    write_file("september.csv", september)
    expect run_command("invoice ledger.csv --book september.csv --through 2026-10-31")
      == refused("september.csv isn't an intact book of invoices")
  })
}

test "a run that can't save prints nothing, and uses no numbers" with scenarios {
  after_september(() => {
    before = read_file_bytes("book")
    scenarios.set_disk_fault(each(:full, :error))
    outcome = run_command(second_run)
    expect outcome.exit_code == 4 and outcome.stdout == ""
    expect outcome.stderr.starts_with("tea-rent: saving the book failed: ")
    expect read_file_bytes("book") == before

    scenarios.set_disk_fault(:ok)
    expect run_command(second_run).stdout.starts_with("Invoice 4 for")
  })
}

test "a new book is saved wholly or not at all" with scenarios {
  with_ledger(september, () => check_all_or_nothing(first_run))
}

test "a later run is saved wholly or not at all" with scenarios {
  after_september(() => check_all_or_nothing(second_run))
}

test "of two runs that start a book at once, one is refused" with scenarios {
  with_ledger(september, () => {
    check_concurrent(first_run, first_run.replace("09-30", "09-20"), busy: ["another run"])
  })
}

test "two runs at once issue what they would one after the other" with scenarios {
  after_september(() => {
    write_file("other.csv", october_with_m7_put_right)
    other = second_run.replace("ledger.csv", "other.csv")
    check_concurrent(second_run, other, busy: ["another run"])
  })
}
