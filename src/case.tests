import ./helpers { Reply, case_after, offered }

test "an apology strikes off the latest offense, but not twice running" (seed: Int) {
  played = case_after(seed, [:spread, :apologize, :apologize, :apologize])
  :struck(forgiven) = played.turns[1].response else panic("the first apology is accepted")
  expect forgiven.offense == played.plot.places[0].offense
  expect played.turns[2].response is :cited(_)
  expect played.turns[3].response is :struck(_)
}

test "the first offense always stands, and the fine can be said" (seed: Int, moves: [Move; 8]) {
  played = case_after(seed, offered(moves))
  expect played.is_closed()
  expect not played.ledger.citations[0].is_struck
  expect 13 <= played.ledger.fine <= 690
}

test "spreading carries him away sooner than appealing does" {
  expect case_after(0, [:spread, :spread, :spread, :spread]).register() == :rapt
  expect case_after(0, [:appeal, :appeal, :appeal, :appeal]).register() == :stirred
  expect case_after(0, [:appeal, :appeal]).register() == :plain
}

test "the color on offer is never the one that's showing" (seed: Int) {
  played = case_after(seed, List.filled(each(0..8), Reply.color))
  expect played.offer(:color) != :color(played.color())
  expect Set.of(played.colors()).size == played.turns.size
}

test "a tie for the aurora's habit goes to the later move" {
  expect case_after(0, []).habit() is none
  expect case_after(0, [:spread, :spread, :appeal]).habit() == :spread
  expect case_after(0, [:appeal, :spread, :spread, :appeal, :color]).habit() == :appeal
}

test "an excuse or an apology is on offer for one hour only" (seed: Int) {
  move = each(Move.appeal, Move.apologize)
  expect case_after(seed, []).offer(move) != case_after(seed, [:spread]).offer(move)
}

test "over many seeds, each of a night's ten citations takes every price in the tariff" {
  nights = List.filled_by(600, seed => case_after(seed, [Reply.spread; 6]))
  for at in 0..10 {
    expect Set.of(nights.map(played => played.ledger.citations[at].price)) == Set.of(tariff)
  }

  expect tariff.min() == 13 and tariff.max() == 69
}
