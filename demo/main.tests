import system { FakeLog, FakeStdout }

const report = """
  A sale of -20.0% takes $49.90 to $39.92.
  Adding 20% back leaves it at -4.0%.
  It takes +25.0% to undo.
  Profit growth is not shown: a relative change can't start from a negative amount, since a rise would read as a fall.

  Prices, with 2023 as 100:
    2022: 92.6
    2023: 100.0
    2024: 115.7
    2025: 119.8
    2026: 122.9
  From 2022 to 2026 that's +32.8%.

  Conversion went from 8.4% (84 of 1000) to 6.2% (62 of 1000).
  That's -2.2 pp, or -26.2% in relative terms.
    overall: +1.0 pp within, -3.2 pp from the mix
    desktop: +0.6 pp within, -1.3 pp from the mix
    mobile: +0.4 pp within, -1.9 pp from the mix
  """

test "the demo prints its report" {
  var stdout = FakeStdout.new()
  code = with Console = edit stdout, Log = FakeLog.new() { main() }
  expect code == 0
  expect stdout.out.utf8_lossy() == "{report}\n"
}
