import system { FakeLog, FakeStdout }

test "two ideas are estimated, and the one with oysters is flagged" {
  var stdout = FakeStdout.new()
  code = with Console = edit stdout, Log = FakeLog.new() { main() }
  expect code == 0
  expect stdout.out.utf8_lossy() == """
    visit-0 saw pasta, salad, with chance 14/25
    20000 visits earned 3420 clicks

    Pancakes and pasta, all day
      0.218 ± 0.021 clicks a visit, against 0.171 ± 0.006 as launched
      1575 receipts match, worth about 1575 visits

    Pancakes in the morning, curry in the evening
      0.334 ± 0.050 clicks a visit, against 0.171 ± 0.006 as launched
      908 receipts match, worth about 359 visits

    The same, position by position
      0.337 ± 0.021 clicks a visit
      position 1: 0.272 ± 0.020, from 2011 receipts
      position 2: 0.065 ± 0.007, from 8186 receipts

    Pasta and oysters
      unsupported on 20000 receipts
      visit-0 could never have begun with pasta, oysters

    """
}
