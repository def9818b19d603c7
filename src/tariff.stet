// What storage costs for one grade of tea. The figures come from the old Python module.
import ./days { Day, Span }

pub type Shillings = Decimal(2)

// The rent for one sack for one day.
pub type Rate = Shillings where it > 0

// An age is the number of days since the tea arrived, so it's 0 on the day of arrival.
pub data Band { from_age: Size, rate: Rate }

pub data Tariff { free_days: Size, grace_days: Size, bands: List<Band> }
  where bands.size > 0 and bands[0].from_age == 0,
    every i in 1..bands.size { bands[i - 1].from_age < bands[i].from_age }

// Returns none for a free day.
pub fn Tariff.rate_at(self, age: Size) -> Rate? {
  claim (result is none) == (age < @free_days)
  claim every i in 0..@bands.size {
    is_in_band =
      @bands[i].from_age <= age and (i + 1 == @bands.size or age < @bands[i + 1].from_age)
    if is_in_band and age >= @free_days { result == @bands[i].rate }
  }

  if age < @free_days { return none }
  band = @bands.last_where(band => band.from_age <= age) else panic("the first band starts at 0")
  band.rate
}

// Returns the first part of a span, up to the next change of rate for tea that came on `arrival`.
pub fn Tariff.steady_part(self, arrival: Day, span: Span) -> Span {
  require arrival <= span.start < span.end

  claim result.is_first_part_of(span)
  claim every band in @bands {
    arrival + band.from_age <= result.start or result.end <= arrival + band.from_age
  }

  claim every day in result.start..result.end {
    @rate_at(day - arrival) == @rate_at(span.start - arrival)
  }

  var part = span.cut(arrival + @free_days)
  for band in @bands { part = part.cut(arrival + band.from_age) }
  part
}
