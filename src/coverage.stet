// The days that a book covers, and the rate card that each of them keeps.
import bytes { Bytes }
import ./days { Boundary, Day, Span }
import ./names
import ./tariff { Tariff }

// Runs in a row that had one rate card. It covers no days if they only corrected.
data Era { end: Boundary, card: Map<Text, Tariff> }

pub type Coverage { start: Day, eras: List<Era> = [] }

pub Coverage is Bytes

pub data Priced { span: Span, tariff: Tariff }

pub fn Coverage.new(start: Day) -> Coverage { Coverage { start } }

pub fn Coverage.span(self) -> Span { Span { start: @start, end: @eras.last()?.end else @start } }

// Records a run, which covers any days before `end` that aren't covered yet.
pub fn Coverage.add_run(edit self, end: Boundary, card: Map<Text, Tariff>) {
  require end >= @span().end

  // The order of a card's grades can decide which one a lot matches, and `==` on Maps ignores it.
  if @eras.last() is some(last) and last.card.entry_list() == card.entry_list() {
    @eras[@eras.size - 1].end = end
  } else {
    @eras.push(Era { end, card })
  }
}

fn Era.tariff(self, grade: Str) -> Tariff? { @card[try names.choose(@card.keys(), grade)] }

// Returns a grade's tariffs for the covered days, in order. Days whose card doesn't have the grade
// take the first later card that does.
pub fn Coverage.tariffs(self, grade: Str) -> List<Priced> {
  var start: Boundary = @start, parts = List<Priced>()
  for era in @eras {
    if start < era.end and era.tariff(grade) is some(found) {
      parts.push(Priced { span: Span { start, end: era.end }, tariff: found })
      start = era.end
    }
  }

  parts
}
