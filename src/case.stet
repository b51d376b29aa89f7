// The rules of the case: what each answer costs, what the attendant remembers, and how far the
// lights have got to him. Nothing here is in verse.
import random
import ./aurora { Answer, Color, Excuse, Move, Place }
import ./ledger { Citation, Hour, Ledger, Price }
import ./memory { Memory }
import ./plot { Paper, Plot, Ruling, answer_count }

// The itemized fine is served at this hour, and after it he cites and strikes off nothing.
pub const fine_hour = 6

// Each of these can be said in three syllables, as "twenty pounds" or "twenty-five" can.
pub const tariff: List<Price> = [
  13, 14, 15, 16, 17, 18, 19, 20, 21, 22, 24, 25, 28, 30, 32, 33, 35, 36, 39, 40, 42, 45, 48, 50,
  51, 55, 60, 64, 65, 69,
]

pub type Response = cited(Citation) | struck(Citation) | overlooked

// `further` is an offense that the hour's paper cites, whatever the answer was.
pub data Turn { answer: Answer, response: Response, further: Citation? }

pub table Register | rank: Int {
  plain            | 0
  stirred          | 1
  rapt             | 2
}

pub type Case {
  pub readonly past: Memory,
  pub readonly plot: Plot,
  pub readonly turns: List<Turn>,
  pub readonly ledger: Ledger,
  glow: Int,
  rng: random.Rng,
}
  claim @turns.size <= answer_count
  claim 2 * @turns.size <= @glow <= 4 * @turns.size
  claim plot.is_running_order(@plot.papers)
  claim every ruling: Ruling { @plot.rulings.has(ruling) }

  // No run of apologies gets the aurora off its first offense, or leaves him nothing to strike off.
  claim @ledger.citations.size >= 2 and not @ledger.citations[0].is_struck
  claim if @turns.size < fine_hour and @ledger.citations[@ledger.citations.size - 1].is_struck {
    @turns.last()?.response is some(:struck(_))
  }

  // So the fine is always one that the tests have heard him say.
  claim @ledger.citations.size <= most_citations(@plot.papers, @turns.size) <= 10
  claim 13 <= @ledger.fine <= 690

spec fn most_citations(papers: [Paper], hour: Int) -> Int {
  2
    + min(hour, 6)
    + times_served(papers, hour, :clamping)
    + times_served(papers, hour, :complication)
}

spec fn times_served(papers: [Paper], hour: Int, paper: Paper) -> Int {
  if papers.find(paper) is some(at) and at <= hour { 1 } else { 0 }
}

fn draw_price(edit rng: random.Rng) -> Price {
  claim tariff.has(result)

  tariff[rng.below(tariff.size)]
}

// Says that a citation stands, is for this offense at this hour, and has a price from the tariff.
spec fn is_charge(citation: Citation, hour: Int, offense: Str) -> Bool {
  not citation.is_struck
    and citation.hour == hour
    and citation.offense == offense
    and tariff.has(citation.price)
}

pub fn Case.new(take rng: random.Rng, take past: Memory = Memory {}) -> Case {
  claim result.past == past and plot.follows(result.plot, past)

  // The case opens with two offenses.
  claim result.turns.is_empty() and result.ledger.citations.size == 2
  claim is_charge(result.ledger.citations[0], 0, plot.first_offense)
  claim is_charge(result.ledger.citations[1], 0, result.plot.defect.offense)

  drawn = plot.draw(edit rng, past)
  var opened = Ledger()
  _ = opened.cite(0, plot.first_offense, draw_price(edit rng))
  _ = opened.cite(0, drawn.defect.offense, draw_price(edit rng))
  Case { past, plot: drawn, turns: [], ledger: opened, glow: 0, rng }
}

pub fn Case.hour(self) -> Hour { @turns.size }
pub fn Case.is_closed(self) -> Bool { @turns.size == answer_count }
pub fn Case.paper(self) -> Paper { @plot.papers[@hour()] }
pub fn Case.count(self, move: Move) -> Int { @turns.count(turn => turn.answer.move() == move) }

// Returns tonight's fine so far, and those of all the earlier nights.
pub fn Case.owing(self) -> Int {
  claim result == @past.nights.sum(night => Int(night.fine)) + @ledger.fine

  @past.arrears() + @ledger.fine
}

// Returns the move that the aurora has made most often, and of those that tie, the latest.
pub fn Case.habit(self) -> Move? {
  claim (result is none) == @turns.is_empty()
  claim if result is some(habit) {
    every move: Move { @count(move) <= @count(habit) }
  }

  most = Move.all.map(move => @count(move)).max()
  @turns.map(turn => turn.answer.move()).last_where(move => @count(move) == most)
}

// Returns the regulation that lets the aurora stay, or none before dawn.
pub fn Case.ruling(self) -> Ruling? {
  // Whatever the aurora has done, he finds one.
  claim (result is not none) == @is_closed()
  claim if result is some(ruling) {
    every move: Move { @count(move) <= @count(ruling.habit) }
  }

  // It's never the one that he last used for that habit.
  claim if result is some(ruling) { @past.last_ruling(ruling.habit) != ruling }

  if not @is_closed() { return none }
  habit = try @habit()
  lapsed = @past.last_ruling(habit)
  @plot.rulings.first_where(ruling => ruling.habit == habit and lapsed != ruling)
}

// Returns the colors that the aurora has changed to, in order.
pub fn Case.colors(self) -> List<Color> {
  @turns.filter_map(turn => if turn.answer is :color(color) { color } else { none })
}

pub fn Case.color(self) -> Color { @colors().last() else :green }

// Returns how far the aurora has spread, or none if it's only over the car park.
pub fn Case.place(self) -> Place? {
  @turns.filter_map(turn => if turn.answer is :spread(place) { place } else { none }).last()
}

// Returns the excuse that was given at this hour, if there was one.
pub fn Case.excuse_at(self, hour: Int) -> Excuse? {
  claim every excuse: Excuse {
    (result == excuse) == (1 <= hour <= @turns.size and @turns[hour - 1].answer == :appeal(excuse))
  }

  if 1 <= hour <= @turns.size and @turns[hour - 1].answer is :appeal(excuse) { return excuse }
  none
}

pub fn Case.excuses(self) -> List<Excuse> {
  // The evidence is every excuse that was given, and no other.
  claim every excuse: Excuse {
    result.has(excuse) == @turns.any(turn => turn.answer == :appeal(excuse))
  }

  @turns.filter_map(turn => if turn.answer is :appeal(excuse) { excuse } else { none })
}

// Says whether the latest answer is an excuse that had already been given tonight.
pub fn Case.is_repeating(self) -> Bool {
  excuse = @excuse_at(@hour()) else return false
  any hour in 1..@hour() { @excuse_at(hour) == excuse }
}

pub fn Case.register(self) -> Register {
  // He starts out plain, and however meek the aurora has been, he's in raptures by the time that he
  // summons the Sun.
  claim if @turns.size <= 1 { result == :plain }
  claim if @turns.size > fine_hour { result == :rapt }

  if @glow < 6 { :plain } else if @glow < 14 { :stirred } else { :rapt }
}

// Returns the color that the aurora has gone longest without.
fn Case.next_color(self) -> Color {
  worn = @colors()
  stalest = @plot.colors
    .filter(color => color != @color())
    .min_by(color => worn.find_last_where(other => other == color) else -1)
  stalest else panic("there's more than one color")
}

// Returns what the aurora would answer this hour, if it made this move.
pub fn Case.offer(self, move: Move) -> Answer {
  require not @is_closed()

  claim result.move() == move
  claim result != :color(@color())

  match move {
    :appeal => :appeal(@plot.excuses[@hour()])
    :apologize => :apologize(@plot.apologies[@hour()])
    :color => :color(@next_color())
    :spread => :spread(@plot.places[@count(move)])
  }
}

table brightening(move: Move) -> Int {
  :appeal or :apologize => 2
  :color                => 3
  :spread               => 4
}

// He accepts an apology, unless he accepted one the hour before.
fn Case.is_forgiving(self) -> Bool { @turns.last()?.response is not some(:struck(_)) }

fn further_offense(drawn: Plot, paper: Paper) -> Text? {
  match paper {
    :clamping => drawn.attempt.offense
    :complication => drawn.subplot.offense
    :announcement | :warning | :witness | :resolution | :fine | :summons | :search => none
  }
}

spec fn listed(citation: Citation?) -> [Citation] {
  if citation is some(one) { [one] } else { [] }
}

// Says that the citations went from `earlier` to `later` by just what the turn reports.
spec fn is_entered(turn: Turn, earlier: [Citation], later: [Citation]) -> Bool {
  match turn.response {
    :cited(citation) => later == earlier + [citation] + listed(turn.further)
    :struck(citation) => later.size >= earlier.size
      and later[earlier.size..] == listed(turn.further)
      and any at in 0..earlier.size { ledger.is_pardon(earlier, later, at, citation) }
    :overlooked => later == earlier and turn.further is none
  }
}

spec fn cost(turn: Turn) -> Int {
  for_answer: Int = match turn.response {
    :cited(citation) => citation.price
    :struck(citation) => -citation.price
    :overlooked => 0
  }

  for_answer + (turn.further?.price else 0)
}

pub fn Case.answer(edit self, answer: Answer) {
  require not @is_closed()

  // The answer goes on the record, and nothing before it is forgotten.
  claim @turns.size == (old @turns).size + 1
  claim @turns[..@turns.size - 1] == old @turns and @turns[@turns.size - 1].answer == answer

  // Up to the sixth answer, each is cited for its own offense, unless it's an apology and he didn't
  // accept one the hour before. Later ones are overlooked.
  claim {
    now = @turns.size
    has_just_pardoned = now > 1 and @turns[now - 2].response is :struck(_)
    is_accepted = answer is :apologize(_) and not has_just_pardoned
    match @turns[now - 1].response {
      :cited(citation) =>
        now <= 6 and not is_accepted and is_charge(citation, now, answer.offense())
      :struck(_) => now <= 6 and is_accepted
      :overlooked => now > 6
    }
  }

  // The clamping order and the subplot each add their own offense, and no other paper does.
  claim {
    now = @turns.size
    further = @turns[now - 1].further
    match @plot.papers[now] {
      :clamping => further is some(citation) and is_charge(citation, now, @plot.attempt.offense)
      :complication => further is some(citation) and is_charge(citation, now, @plot.subplot.offense)
      else => further is none
    }
  }

  // Those are the only changes to the ledger, and the fine moves by their prices.
  claim is_entered(@turns[@turns.size - 1], (old @ledger).citations, @ledger.citations)
  claim @ledger.fine == (old @ledger).fine + cost(@turns[@turns.size - 1])
  claim @plot == old @plot and @past == old @past

  // Once the fine has been served, it's final.
  claim if (old @turns).size >= fine_hour { identical(@ledger, old @ledger) }

  // He never calms down, and never skips a register.
  claim 0 <= @register().rank - (old self).register().rank <= 1

  claim never panics

  hour: Hour = @hour() + 1
  var turn = Turn { answer, response: :overlooked, further: none }
  if hour <= fine_hour {
    turn.response = if answer is :apologize(_) and @is_forgiving() {
      :struck(@ledger.strike_latest() else panic("he cites something between any two pardons"))
    } else {
      :cited(@ledger.cite(hour, answer.offense(), draw_price(edit @rng)))
    }

    if further_offense(@plot, @plot.papers[hour]) is some(offense) {
      turn.further = @ledger.cite(hour, offense, draw_price(edit @rng))
    }
  }

  @turns.push(turn)
  @glow += brightening(answer.move())
}

// Choosing an excuse never changes what an appeal costs. It leaves the same dice for the later
// prices, too. This is only here to be proved.
pub fn costs_the_same(case: Case, chosen: Excuse, offered: Excuse) -> ProofOnly<Bool> {
  require not case.is_closed()

  claim result

  var choosing = copy case, taking = copy case
  choosing.answer(:appeal(chosen))
  taking.answer(:appeal(offered))
  proof_only(choosing.ledger.fine == taking.ledger.fine and identical(choosing.rng, taking.rng))
}
