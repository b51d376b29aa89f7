// Plays every sequence of answers to dawn, named colors and repeated excuses included, in each of
// the twelve running orders. It panics if a night stops short. Run it with
// `stet run slow/every_night.stet`.
import cores
import /src/aurora { Answer, Color }
import /src/case { Case }
import /src/night { Night }

// Of the colors that the aurora hasn't been yet, the plot's first stands for all. The excuse on
// offer stands for all that are new tonight, and the latest for all that have been given.
fn answers(case: Case) -> List<Answer> {
  worn = case.colors() + [Color.green]
  fresh = case.plot.colors.first_where(color => not worn.has(color))
  colors = Color.all.filter(color => color != case.color() and (worn.has(color) or fresh == color))
  colors.map(color => Answer.color(color))
    + case.excuses().last_items(1).map(excuse => Answer.appeal(excuse))
    + [case.offer(:appeal), case.offer(:apologize), case.offer(:spread)]
}

fn count_dawns(shift: Night) -> Int {
  if shift.case.is_closed() { return 1 }

  var dawns = 0
  for answer in answers(shift.case) {
    var next = copy shift
    _ = next.answer(answer)
    dawns += count_dawns(next)
  }

  dawns
}

fn main() -> u8 {
  seeds = Map.of(List.filled_by(200, seed => seed), seed => (Night(seed).case.plot.papers, seed))
  dawns = cores.map(seeds.values(), seed => count_dawns(Night(seed)))
  Console.print("{dawns.sum().with_commas()} nights reached dawn, in {dawns.size} running orders.")
  if dawns == List.filled(12, 692_871) { 0 } else { 1 }
}
