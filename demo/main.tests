import system { FakeLog, FakeStdout }

test "two ideas are estimated, and the one with oysters is flagged" {
  var stdout = FakeStdout.new()
  code = with Console = edit stdout, Log = FakeLog.new() { main() }
  expect code == 0
  expect stdout.out.utf8_lossy() == """
    visit-0 saw pasta, salad, with chance 14/25
    20000 visits earned 3473 clicks

    Pancakes and pasta, all day
      0.242 ± 0.022 clicks a visit, against 0.174 ± 0.006 as launched
      1575 receipts match, worth about 1575 visits

    Pancakes in the morning, curry in the evening
      0.367 ± 0.056 clicks a visit, against 0.174 ± 0.006 as launched
      839 receipts match, worth about 334 visits

    The same, position by position
      0.355 ± 0.022 clicks a visit
      position 1: 0.288 ± 0.021, from 1902 receipts
      position 2: 0.067 ± 0.007, from 8177 receipts

    Pasta and oysters
      unsupported on 20000 receipts
      visit-0 could never have begun with pasta, oysters

    """
}
