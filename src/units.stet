// Writes the model's fixed-point numbers in the report's units.
type Hundredths = Decimal(2)
type Thousandths = Decimal(3)

pub fn seconds(ticks: Int) -> Text { Thousandths.units(ticks).text() }

pub fn celsius(millikelvin: Int) -> Text {
  Hundredths.units((millikelvin - 273_150 + 5).floor_div(10)).text()
}

pub fn watts(nanojoules: i128, ticks: Int) -> Text {
  Hundredths.units((Int(nanojoules / ticks) + 5000) / 10_000).text()
}
