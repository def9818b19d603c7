// Adds up sacks over spans of days, by noting the days where their number changes and then sweeping
// through those in order. Both a bill's lines and an invoice's corrections are made this way.
import ./days { Span }

// For each detail, how much the number of sacks changes on each day. With credits, a sum can pass
// Int's range on its way to a total that fits.
pub type Sweep<T: Key + Copy> { by_detail: Map<T, Map<Int, i128>> }

// Some days on which a detail has the same number of sacks, which may be negative.
pub data Stretch<T> { span: Span, sacks: Int, detail: T } where span.start < span.end, sacks != 0

// How many sacks there are on a day, given the change in their number on each day.
spec fn level(changes: [MapEntry<Int, i128>], day: Int) -> Int {
  changes.sum(change => if change.key <= day { change.value } else { 0 })
}

// How many sacks have been added for a day with this detail.
pub spec fn Sweep.sacks_on(self, day: Int, detail: T) -> Int {
  if @by_detail.get(detail) is some(changes) { level(changes.entry_list(), day) } else { 0 }
}

pub spec fn sacks_in<T: Key + Copy>(stretches: [Stretch<T>], day: Int, detail: T) -> Int {
  stretches.sum(
    stretch => if stretch.span.start <= day < stretch.span.end and stretch.detail == detail {
      stretch.sacks
    } else {
      0
    }
  )
}

pub fn Sweep.new() -> Sweep<T> { Sweep { by_detail: Map() } }

pub fn Sweep.add(edit self, span: Span, sacks: i128, detail: T) {
  from detail
  require span.start < span.end

  claim every day: Int, other: T {
    @sacks_on(day, other)
      == (old self).sacks_on(day, other)
        + if span.start <= day < span.end and other == detail { sacks } else { 0 }
  }

  add_changes(edit @by_detail.get_or_insert(detail, Map()), span, sacks)
}

fn add_changes(edit changes: Map<Int, i128>, span: Span, sacks: i128) {
  require span.start < span.end
  claim every day: Int {
    level(changes.entry_list(), day)
      == level((old changes).entry_list(), day)
        + if span.start <= day < span.end { sacks } else { 0 }
  }

  changes.get_or_insert(span.start, 0) += sacks
  changes.get_or_insert(span.end, 0) -= sacks
}

// Adds a stretch for the days between each two changes, unless they have no sacks.
fn push_stretches<T: Key + Copy>(edit found: List<Stretch<T>>, detail: T, changes: Map<Int, i128>) {
  from detail

  proved require level(changes.entry_list(), Int.max_value()) == 0

  claim every day: Int, other: T {
    sacks_in(found, day, other)
      == sacks_in(old found, day, other)
        + if other == detail { level(changes.entry_list(), day) } else { 0 }
  }

  var in_order = changes.entry_list(), start = 0, sacks: i128 = 0
  in_order.sort_by_int(change => change.key)
  for at, change in in_order {
    invariant sacks == level(in_order[..at], Int.max_value())
    invariant every day: Int, other: T {
      sacks_in(found, day, other) + (if other == detail and start <= day { sacks } else { 0 })
        == sacks_in(old found, day, other)
          + if other == detail { level(in_order[..at], day) } else { 0 }
    }

    if change.value == 0 { continue }
    if sacks != 0 {
      found.push(Stretch { span: Span { start, end: change.key }, sacks: Int(sacks), detail })
    }

    start = change.key
    sacks += change.value
  }
}

// Returns the totals, with a new stretch only where a detail's number of sacks changes. The details
// are in the order that they were first added.
pub fn Sweep.stretches(self) -> List<Stretch<T>> {
  proved require every detail: T { @sacks_on(Int.max_value(), detail) == 0 }

  claim every day: Int, detail: T { sacks_in(result, day, detail) == @sacks_on(day, detail) }

  var found = List<Stretch<T>>()
  for detail, changes in @by_detail {
    invariant every day: Int, other: T {
      sacks_in(found, day, other) == if _rest.has(other) { 0 } else { @sacks_on(day, other) }
    }

    push_stretches(edit found, detail, changes)
  }

  found
}
