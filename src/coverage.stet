// The days that a book covers, and the rate card that each of them keeps.
import bytes { Bytes }
import ./days { Boundary, Day, Span }
import ./names
import ./tariff { Tariff }

// Runs in a row that had one rate card. It covers no days if they only corrected.
data Era { end: Boundary, card: Map<Text, Tariff> }

pub type Coverage { start: Day, eras: List<Era> = [] }

pub Coverage is Bytes

pub data Priced { span: Span, tariff: Tariff }

pub fn Coverage.new(start: Day) -> Coverage { Coverage { start } }

pub fn Coverage.span(self) -> Span { Span { start: @start, end: @eras.last()?.end else @start } }

// Whether every run so far had the same rate card.
pub fn Coverage.has_one_card(self) -> Bool { @eras.all(era => era.card == @eras[0].card) }

// The first run that covered a day gives its tariff, or else the first later one that had the
// grade.
pub spec fn Coverage.tariff_on(self, day: Int, grade: Str) -> Tariff? {
  if day < @start { return none }
  era = try @eras.first_where(era => day < era.end and era.tariff(grade) is not none)
  era.tariff(grade)
}

pub spec fn Coverage.keeps_tariffs_of(self, earlier: Coverage) -> Bool {
  every day: Int, grade: Text {
    if earlier.tariff_on(day, grade) is some(kept) { @tariff_on(day, grade) == kept }
  }
}

// Records a run, which covers any days before `end` that aren't covered yet.
pub fn Coverage.add_run(edit self, end: Boundary, card: Map<Text, Tariff>) {
  require end >= @span().end

  claim @span() == Span { start: (old self).span().start, end }
  claim @keeps_tariffs_of(old self)

  // The order of a card's grades can decide which one a lot matches, and `==` on Maps ignores it.
  if @eras.last() is some(last) and last.card.entry_list() == card.entry_list() {
    @eras[@eras.size - 1].end = end
  } else {
    @eras.push(Era { end, card })
  }
}

fn Era.tariff(self, grade: Str) -> Tariff? { @card[try names.choose(@card.keys(), grade)] }

// Returns a grade's tariffs for the covered days, in order. Days whose card doesn't have the grade
// take the first later card that does.
pub fn Coverage.tariffs(self, grade: Str) -> List<Priced> {
  claim every part in result, day in part.span.start..part.span.end {
    @tariff_on(day, grade) == part.tariff
  }

  claim every day: Int {
    result.count(part => part.span.start <= day < part.span.end)
      == if @tariff_on(day, grade) is none { 0 } else { 1 }
  }

  var start: Boundary = @start, parts = List<Priced>()
  for at, era in @eras {
    invariant start >= @start
    invariant every earlier in @eras[..at] { earlier.end <= start or earlier.tariff(grade) is none }

    invariant every day: Int {
      parts.count(part => part.span.start <= day < part.span.end)
        == if @start <= day < start { 1 } else { 0 }
    }

    if start < era.end and era.tariff(grade) is some(found) {
      parts.push(Priced { span: Span { start, end: era.end }, tariff: found })
      start = era.end
    }
  }

  parts
}
