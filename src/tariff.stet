// What storage costs for one grade of tea. The figures come from the old Python module.

pub type Shillings = Decimal(2)

// The rent for one sack for one day.
pub type Rate = Shillings where it > 0

// An age is the number of days since the tea arrived, so it's 0 on the day of arrival.
pub data Band { from_age: Size, rate: Rate }

pub data Tariff { free_days: Size, grace_days: Size, bands: List<Band> }
  where bands.size > 0 and bands[0].from_age == 0,
    every i in 1..bands.size { bands[i - 1].from_age < bands[i].from_age }

// Returns none for a free day.
pub fn Tariff.rate_at(self, age: Size) -> Rate? {
  if age < @free_days { return none }
  band = @bands.last_where(band => band.from_age <= age) else panic("the first band starts at 0")
  band.rate
}
