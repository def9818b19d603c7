// Sets generated runs of `invoice` beside the model in book_model.tests.
import server/scenarios { CommandResult, run_command, write_file }
import ../book_model { ModelBook, Turn }
import ../fixtures { printed_number }
import ../legacy { Legacy }
import ../main { brief, nothing, with_ledger }
import ../model { Grade, Party }
import ../tariff { Band, Shillings, Tariff }

type FirstDay = Int where 0 <= it <= 19

// Runs a command on a turn's ledger, with its rate card.
fn Turn.run(self, command: Str, options: Str) -> CommandResult {
  csv = @walked(0, @through, @card).csv
  write_file("ledger.csv", if @is_shouted { csv.upper_ascii() } else { csv })
  Legacy.tariffs.answer_next(:ok(Map.of(Grade.all.filter(grade => grade != @missing), grade => {
    bands = [0, 30, 45, 60, 90].map(age => {
      Band { from_age: age, rate: Shillings.units(model.cents_at(grade, age) + @card.extra_cents) }
    })

    ("{grade.code}", Tariff { free_days: @card.free_days, grace_days: @card.grace_days, bands })
  })))

  run_command("{command} ledger.csv --through {model.date(@through)}{options}")
}

// Returns the lines of a party's statement or invoice, or no lines if they have neither.
fn section_for(party: Party, printed: Str) -> List<Text> {
  section = printed.split_text("\n\n")
    .first_where(section => section.cut('\n').0.lower_ascii().contains(" for {party.name}"))
  brief(section else "")
}

// Returns the sack-days and cents of all the Due lines.
fn total_due(lines: [Text]) -> (Int, Int) {
  dues = lines.filter(line => line.starts_with("Due")).map(line => line.words().list())
  (dues.sum(due => printed_number(due[1])), dues.sum(due => printed_number(due[2])))
}

fn due_line(lines: [Text]) -> Text {
  cells = lines.map(line => line.words().list())
  cents = cells.sum(words => printed_number(words[6]))
  "Due {cells.sum(words => printed_number(words[4])).with_commas()} {model.shillings(cents)}"
}

test "generated runs give the model's invoices, which add up to a statement" (
  seed: u32,
  first_day: FirstDay,
  has_one_card: Bool,
  is_renumbered: Bool,
) with scenarios {
  set_time_limit(120s)
  turns = book_model.turns(seed, first_day, has_one_card, is_renumbered)
  from = " --from {model.date(first_day)}"
  with_ledger("", () => {
    var expected = ModelBook { first_day }, issued = List<Text>()
    for position, turn in turns {
      // This is refused, and prints nothing, if there are no new days.
      new_days = turn.run("statements", " --from {model.date(expected.next_day())}").stdout
      corrections = expected.run(turn)
      var options: Text = " --book book{if position == 0 { from[..] } else { "" }}"
      if turn.is_draft { options.add(" --draft") }
      outcome = turn.run("invoice", options)
      is_sound = turn.walked(0, turn.through, turn.card).stopped_lots().is_empty()
      expect outcome.exit_code == if is_sound { 0 } else { 1 }

      var wanted = List<Text>(), number = issued.size
      for party in Party.all {
        corrected = corrections.get(party) else continue
        lines = corrected + section_for(party, new_days)
          .filter(line => line.starts_with("K") and not line.contains(" free "))
        number += 1
        title: Text = if turn.is_draft { "Draft" } else { "Invoice {number}" }
        wanted.push("{title} for {party.name}, through {model.date(turn.through)}")
        wanted.append(lines + [due_line(lines)])
      }

      if wanted.is_empty() {
        expect outcome.stdout == nothing.stdout
        continue
      }

      expect brief(outcome.stdout).map(line => line.lower_ascii())
        == wanted.map(line => line.lower_ascii())
      if not turn.is_draft {
        issued.append(outcome.stdout.trim().split_text("\n\n").map(text => "{text}\n"))
      }
    }

    for at, text in issued { expect run_command("reprint book {at + 1}").stdout == text }
    if has_one_card {
      statements = turns[turns.size - 1].run("statements", from).stdout
      for party in Party.all {
        expect total_due(issued.flat_map(text => section_for(party, text)))
          == total_due(section_for(party, statements))
      }
    }
  })
}
