import ./float { Float }
import ./report
import ./samples { entry }

type Columns = Size where 12 <= it <= 200

test "wrapping drops no digit, and no row is too wide" (value: Float, columns: Columns) {
  readings = report.readings(value, entry("0.1"))
  rows = lay_out(readings, columns)
  expect rows.all(row => tui.row_width(row) <= columns)

  digits = rows.flat_map(row => row.filter(run => run.style.bold)).map(run => run.text)
  expect digits.join("") == readings.map(reading => reading.digits).join("")
}
