test "offenses are struck off latest first, and only once" {
  var ledger = Ledger()
  _ = ledger.cite(0, "parking", 60)
  _ = ledger.cite(1, "glowing", 25)
  expect ledger.fine == 85

  expect ledger.strike_latest()?.price == 25
  expect ledger.fine == 60
  expect ledger.strike_latest()?.price == 60
  expect ledger.strike_latest() is none
  expect ledger.fine == 0
  expect ledger.citations.size == 2
}

test "of two citations that read alike, only the later is struck off" {
  var ledger = Ledger()
  standing = ledger.cite(1, "glowing", 25)
  _ = ledger.cite(1, "glowing", 25)
  struck = Citation { ..standing, is_struck: true }
  expect ledger.strike_latest() == struck
  expect ledger.citations == [standing, struck]
}
