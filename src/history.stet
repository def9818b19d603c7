// A name that changes over time, such as a sack's owner or its lot number.
import ./days { Day, Span }

pub data Change { day: Day, name: Text }

// The changes are in the order that they were made.
pub data History { original: Text, changes: List<Change> = [] }

pub fn History.latest(self) -> Str {
  if @changes.last() is some(change) { change.name } else { @original }
}

// The latest change was made by the close of this day.
pub spec fn History.is_settled_by(self, day: Int) -> Bool {
  if @changes.last() is some(change) { change.day <= day } else { true }
}

pub fn History.record(edit self, day: Day, name: Str) {
  // The new name counts from that day's close, and the days before it keep theirs.
  claim every other: Int {
    @on(other) == if day <= other { name } else { (old self).on(other) }
  }

  @changes.push(Change { day, name })
}

// Returns the name at the close of a day.
pub fn History.on(self, day: Int) -> Str {
  claim if @is_settled_by(day) { result == @latest() }

  if @changes.last_where(change => change.day <= day) is some(last) { last.name } else { @original }
}

// Returns the first part of a span, up to the next change.
pub fn History.steady_part(self, span: Span) -> Span {
  require span.start < span.end

  claim result.is_first_part_of(span)
  claim every change in @changes { change.day <= result.start or result.end <= change.day }
  claim every day in result.start..result.end { @on(day) == @on(span.start) }

  var part = span
  for change in @changes { part = part.cut(change.day) }
  part
}
