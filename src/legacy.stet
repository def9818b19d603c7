// Calls the old Python module, legacy/godown.py. The glue in legacy.py answers the port.
import glue
import ./days { Span }
import ./lot { Lot, Sacks }
import ./tally { TotalTooLarge }
import ./tariff { Rate, Shillings, Tariff }

// A line of an old bill.
pub data OldCharge { party: Text, span: Span, sacks: Sacks, rate: Rate, amount: Shillings }
  where span.start < span.end

pub port Legacy {
  // With `within`, a rate card that breaks Tariff's rules is :malformed, and not a panic.
  tariffs() readonly within forever -> ok(Map<Text, Tariff>) | failed(glue.LibraryError)

  // Returns what the old billing charges for a lot during a period.
  bill(lot: Lot, period: Span) readonly -> List<OldCharge> fails glue.LibraryError | TotalTooLarge
}

// Returns the tariff for each grade.
pub fn tariffs() -> Map<Text, Tariff> {
  match Legacy.tariffs() {
    :ok(by_grade) => by_grade
    :failed(cause) => fail cause
    :malformed => fail glue.LibraryError {
      message: "each grade needs rates above 0, for ages that rise from 0, and no days may be negative",
    }
    :canceled | :timed_out => fail glue.LibraryError { message: "it gave no answer" }
  }
}
