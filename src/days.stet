// Days are numbers, counted from 1970-01-01, so that an age is a subtraction.
import time

pub type Day = time.DayNumber

// Any Day, or the one after the calendar's last.
pub type Boundary = Int where -719_528 <= it <= 2_932_897

// The days from `start` up to `end`, which isn't one of them.
pub data Span { start: Boundary, end: Boundary }

// Returns the span, cut short at `day` if that's strictly inside it.
pub fn Span.cut(self, day: Int) -> Span {
  if @start < day < @end { Span { start: @start, end: day } } else { self }
}

pub spec fn Span.is_first_part_of(self, whole: Span) -> Bool {
  whole.start == @start and @start < @end <= whole.end
}

pub fn date(day: Day) -> time.Date { time.Date.from_day_number(day) }

pub fn Span.first_date(self) -> time.Date { date(@start) }

pub fn Span.last_date(self) -> time.Date { date(@end - 1) }

// Returns the days that two spans share, or none if there aren't any.
pub fn Span.overlap(self, other: Span) -> Span? {
  shared_days = Span { start: max(@start, other.start), end: min(@end, other.end) }
  if shared_days.start < shared_days.end { shared_days } else { none }
}
