// The book of invoices, and the bytes of its file.
import bytes { Bytes }
import crc
import ./charges { Line }
import ./coverage { Coverage }
import ./days { Boundary, Day }
import ./draft { Draft }
import ./origins { Account, Origins }
import ./tariff { Tariff }

// The text is kept whole, so that no later change to the layout can alter a copy.
pub data Invoice { number: Int, lines: List<Line>, text: Text }

// The last two fields are the parts of its Origins, which its file keeps side by side.
pub type Book {
  pub readonly coverage: Coverage,
  pub readonly invoices: List<Invoice> = [],
  billed_with: Map<Text, Text> = Map(),
  moved_from: Map<Account, Text> = Map(),
}
  // No number is skipped or used twice.
  claim every at, invoice in @invoices { invoice.number == at + 1 }
  // An issued invoice never changes.
  claim every method { @invoices.starts_with((old self).invoices) }
  // Nor does the tariff that a day has for a grade.
  claim every method { @coverage.keeps_tariffs_of((old self).coverage) }

Book is Bytes {
  is_saved = true
  billed_with as "origins"
}

pub fn Book.new(first_day: Day) -> Book { Book { coverage: Coverage(first_day) } }

pub fn Book.cover(edit self, end: Boundary, card: Map<Text, Tariff>) {
  @coverage.add_run(end, card)
}

pub fn Book.origins(self) -> Origins { Origins(@billed_with, @moved_from) }

pub fn Book.remember(edit self, take latest: Origins) {
  @billed_with = latest.billed_with
  @moved_from = latest.moved_from
}

// Gives a draft the next number, and returns the text to send.
pub fn Book.issue(edit self, unnumbered: Draft) -> Text {
  claim if succeeds {
    @invoices.size == (old self).invoices.size + 1
      and @invoices.last() is some(issued)
      and issued.text == result
      and issued.lines == unnumbered.items.map(item => item.line)
  }

  number = @invoices.size + 1
  text = unnumbered.printed("Invoice {number}")
  @invoices.push(Invoice { number, lines: unnumbered.items.map(item => item.line), text })
  text
}

// Issues the drafts in order, and returns their texts.
pub fn Book.issue_all(edit self, drafts: [Draft]) -> List<Text> {
  var texts = List<Text>()
  for unnumbered in drafts { texts.push(@issue(unnumbered)) }
  texts
}

pub fn Book.copy_of(self, number: Int) -> Text? {
  claim result == if 1 <= number <= @invoices.size { @invoices[number - 1].text } else { none }

  @invoices.first_where(invoice => invoice.number == number)?.text
}

const signature = "tea-rent book\n"

// A file has the signature, a checksum of the rest, and then the book.
pub fn Book.encode(self) -> List<u8> {
  body = bytes.encode(self)
  concat([signature, crc.crc64(0, body).be_bytes(), body])
}

// Returns none for anything but an intact book.
pub fn decode(file: [u8]) -> Book? {
  rest = try file.strip_prefix(signature)
  checksum = try rest.be64(0)
  body = rest[8..]
  if crc.crc64(0, body) != checksum { return none }
  bytes.try_decode<Book>(body)
}
