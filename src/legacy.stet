// Calls the old Python module, legacy/godown.py. The glue in legacy.py answers the port.
import glue
import ./tariff { Tariff }

pub port Legacy {
  // Returns the tariff for each grade.
  tariffs() readonly -> Map<Text, Tariff> fails glue.LibraryError
}
