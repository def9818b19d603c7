// Prints the old module's rates.
import unicode
import ./tariff { Tariff }

pub fn report(tariffs: Map<Text, Tariff>) -> Text {
  var rows: List<List<Text>> = [["Grade", "Free days", "Grace days", "KES a sack-day"]]
  for grade, tariff in tariffs {
    rates = tariff.bands.map(band => "{band.rate} from age {band.from_age}")
    rows.push([grade, "{tariff.free_days}", "{tariff.grace_days}", rates.join(", ")])
  }

  unicode.format_table(rows, [:left, :right, :right])
}
