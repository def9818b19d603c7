// A name that changes over time, such as a sack's owner or its lot number.
import ./days { Day }

pub data Change { day: Day, name: Text }

// The changes are in the order that they were made.
pub data History { original: Text, changes: List<Change> = [] }

pub fn History.latest(self) -> Str {
  if @changes.last() is some(change) { change.name } else { @original }
}

pub fn History.record(edit self, day: Day, name: Str) { @changes.push(Change { day, name }) }
