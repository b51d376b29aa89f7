fn plot_for(seed: Int) -> Plot {
  var rng = random.new(seed)
  draw(edit rng)
}

test "the subplot begins before it ends" (seed: Int) {
  parts = plot_for(seed).papers.filter(paper => paper is :complication | :resolution)
  expect parts == [:complication, :resolution]
}

test "the aurora has something new to offer every hour" (seed: Int) {
  plot = plot_for(seed)
  expect Set.of(plot.excuses).size == answer_count
  expect Set.of(plot.apologies).size == answer_count
  expect plot.places.map(place => place.reach) == [1, 2, 3, 4, 5, 6, 7, 8]
  expect plot.colors.find(:green) == 6
}

test "seeds reach every subplot, running order and first offer" {
  plots = List.filled_by(200, seed => plot_for(seed))
  expect Set.of(plots.map(plot => plot.subplot)).size == Subplot.all.size
  expect Set.of(plots.map(plot => plot.papers)).size == 12
  expect Set.of(plots.map(plot => plot.excuses[0])).size == Excuse.all.size
  expect Set.of(plots.map(plot => plot.colors[0])).size == 6
}
