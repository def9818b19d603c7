// Days are numbers, counted from 1970-01-01, so that an age is a subtraction.
import time

pub type Day = time.DayNumber
