import crc
import ./aurora { Color, Move }
import ./helpers { Reply, all_offenses, night_after, night_typed, offered }
import ./lexicon
import ./reader {
  Notice, couplets, heard_colors, heard_price, heard_sum, read_notice, rows_of, verse_lines,
}

test "every night has all its papers, and no line twice" (seed: Int, replies: [Reply; 8]) {
  shift = night_after(seed, replies)
  file = shift.case_file()
  for title in ["WARNING", "CLAMPING", "WITNESS", "ITEMIZED", "SUMMONS", "DETERMINATION"] {
    expect file.count("\n{title}") == 1
  }

  lines = verse_lines(shift.served)
  expect lines.filter(line => lines.count(other => other == line) > 1) == []
  expect file.lines().all(line => line.char_count() <= 80)

  // Nor do two long lines differ only in the ends that are turned over.
  rows = file.lines().filter(row => row.size - row.trim_start().size is 2 | 5)
  expect rows.filter(row => rows.count(other => other == row) > 1) == []
}

test "a seed repeats its night" (seed: Int, moves: [Move; 8]) {
  expect night_after(seed, offered(moves)).case_file()
    == night_after(seed, offered(moves)).case_file()
}

test "with the same answers, two seeds share under two fifths of their lines on average" {
  moves: List<Move> = [:appeal, :spread, :color, :apologize, :appeal, :spread, :color, :apologize]
  var shared = 0, total = 0
  for seed in 0..50 {
    ours = verse_lines(night_after(seed, offered(moves)).served)
    theirs = verse_lines(night_after(seed + 1, offered(moves)).served)
    shared += ours.count(line => theirs.has(line))
    total += ours.size
  }

  expect 5 * shared < 2 * total
}

fn count_dawns(shift: Night) -> Int {
  if shift.case.is_closed() { return 1 }

  var dawns = 0
  for move in Move.all {
    var next = copy shift
    _ = next.answer(shift.case.offer(move))
    dawns += count_dawns(next)
  }

  dawns
}

// The poet panics if a passage is missing, or has run out of fresh patterns.
test "every sequence of moves reaches dawn" {
  set_time_limit(300s)
  expect count_dawns(Night(14)) == 65_536
}

// Returns each offense that the verse cites or strikes off, with the price that's spoken beside it.
fn heard_charges(notice: Notice) -> List<(Text, Int)> {
  paragraphs =
    notice.parts.filter(part => part.title != "ITEMIZED FINE").flat_map(part => part.paragraphs)
  offenses = all_offenses()
  paragraphs.flat_map(paragraph => couplets(paragraph)).filter_map(couplet => {
    offense = try offenses.first_where(name => couplet.contains(name.lower_ascii()))
    (copy offense, heard_price(couplet, offense) else panic("this may be pence: {couplet}"))
  })
}

// An entry in the player's own account. One that's been struck off has a price of 0.
data Entry { time: Text, offense: Text, price: Int }

// Brings the account up to date by ear, and returns the figures that the notice ought to end with.
fn enter(
  edit account: List<Entry>,
  time: Str,
  notice: Notice,
  is_pardon: Bool,
) -> List<(Text, Text)> {
  var rows = List<(Text, Text)>()
  for at, (offense, price) in heard_charges(notice) {
    if is_pardon and at == 0 {
      edit latest = account.last_where(entry => entry.price > 0) else panic("nothing stands")
      expect latest.offense == offense and latest.price == price
      latest.price = 0
      rows.push(("Struck off: {offense}", "-£{price}"))
    } else {
      account.push(Entry { time, offense, price })
      rows.push(("Cited: {offense}", "£{price}"))
    }
  }

  rows + [("Fine to date", "£{account.sum(entry => entry.price)}")]
}

// Returns the couplets of its opening, of its items and of its total.
fn itemized_fine(notice: Notice) -> List<List<Text>> {
  fine = notice.parts.first_where(part => part.title == "ITEMIZED FINE") else panic("no fine")
  fine.paragraphs.map(paragraph => couplets(paragraph))
}

fn expect_itemized(notice: Notice, account: [Entry]) {
  fine = itemized_fine(notice)
  items = fine[1]
  expect items.size == account.size
  for at, entry in account { expect heard_price(items[at], entry.offense) == entry.price }

  expect heard_sum(fine[2][0]) == account.sum(entry => entry.price)
}

// Keeps an account from the verse alone, and compares every printed figure with it.
fn audit(seed: Int, replies: [Reply]) {
  shift = night_after(seed, replies)
  var account = List<Entry>(), is_pardon = false
  for hour, text in shift.served {
    notice = read_notice(text)
    is_pardon = 1 <= hour <= 6 and replies[hour - 1] == :apologize and not is_pardon
    var rows = enter(edit account, text.lines()[0].trim_chars(ascii_set("= ")), notice, is_pardon)
    if hour == 6 { expect_itemized(notice, account) }
    if hour > 6 {
      expect rows.size == 1
      rows.insert(0, ("Seen, and not cited: {shift.case.turns[hour - 1].answer.offense()}", "nil"))
    }

    expect notice.rows == rows
  }

  back_page = account.map(entry => {
    amount = if entry.price == 0 { "struck off" } else { "£{entry.price}" }
    (entry.time.pad_end(10) + entry.offense, amount)
  })

  expect rows_of(shift.case_file().cut_text("=== Account").1 else panic("there's no account"))
    == back_page + [("Total", "£{account.sum(entry => entry.price)}")]
}

test "every figure agrees with an account kept by ear" (seed: Int, replies: [Reply; 8]) {
  audit(seed, replies)
}

test "choosing excuses changes no figure in the case" (seed: Int, replies: [Reply; 8]) {
  as_offered =
    replies.map(reply => if reply is :chosen(_) | :repeated { Reply.appeal } else { reply })
  expect rows_of(night_after(seed, replies).case_file()).map(row => copy row.1)
    == rows_of(night_after(seed, as_offered).case_file()).map(row => copy row.1)
}

test "the figures agree however the apologies fall" {
  hours = each(0..64)
  audit(hours, List.filled_by(8, at => if ((hours >> at) & 1) == 1 {
    Reply.apologize
  } else {
    :spread
  }))
}

test "the figures agree whenever the case is adjourned" {
  audit(14, List.filled(each(0..8), Reply.apologize))
}

test "he doesn't say what the case contradicts" {
  (blue, green) = (Reply.named(:blue), Reply.named(:green))
  nights: List<(Int, List<Reply>, Text)> = [
    (73, [blue, green, blue, green, blue, green, blue, green], "green already once tonight"),
    (91, [:apologize, :apologize, :apologize, :named(:gold), :apologize, :apologize], "sorry once"),
    (23, [:apologize, blue, :spread, :named(:pink), :apologize, :spread, :spread], "Each time I"),
    (215, [:apologize, :apologize, :named(:white), green], "persons present? Only me."),
  ]
  (seed, replies, untruth) = each(nights)
  expect verse_lines(night_after(seed, replies).served).filter(line => line.contains(untruth)) == []
}

test "he says the total in whole pounds" {
  (seed, answers, fine, said) = each(
    (14, "4, 4, 4, 4, 4, 4, 1, 2", 357, "three hundred pounds, and fifty-seven more."),
    (275, "1, 4, 3, 3, 1, 1, 3, 2", 312, "three hundred pounds, and twelve pounds more."),
    (23, "3, 2, 2, 4, 4, 2, 2, 2", 220, "two hundred pounds, and twenty more."),
    (58, "3, 4, 1, 4, 1, 2, 2, 1", 300, "three hundred pounds."),
    (215, "2, 2, 2, 2, 2, 1, 3, 2", 82, "eighty-two"),
    (14, "red, 1, 2, 4, 1, 2, 4, 4", 207, "two hundred pounds, and seven more."),
  )
  notice = read_notice(night_typed(seed, answers).served[6])
  expect notice.rows.last() == ("Fine to date", "£{fine}")
  expect itemized_fine(notice)[2][0].contains(said)
}

test "his last stanza calls for the curtain by the color that it is" {
  (seed, answers, color) = each(
    (14, "4, 4, 4, 4, 4, 4, 1, 2", "green"),
    (275, "1, 4, 3, 3, 1, 1, 3, 2", "blue"),
    (23, "3, 2, 2, 4, 4, 2, 2, 2", "blue"),
    (58, "3, 4, 1, 4, 1, 2, 2, 1", "mauve"),
    (215, "2, 2, 2, 2, 2, 1, 3, 2", "mauve"),
    (14, "red, 1, 2, 4, 1, 2, 4, 4", "red"),
    (14, "red, 1, 2, 4, 1, 2, 4, purple", "mauve"),
    (14, "red, 1, 2, 4, 1, 2, 4, green", "green"),
  )
  expect_called_back(night_typed(seed, answers), color)
}

test "he never says that the aurora is a color that it isn't" (seed: Int, replies: [Reply; 8]) {
  shift = night_after(seed, replies)
  var showing = Color.green
  for hour, text in shift.served {
    var just_left: Color? = none
    if hour > 0 and shift.case.turns[hour - 1].answer is :color(color) {
      just_left = replace(edit showing, color)
    }

    verse = read_notice(text).parts.flat_map(part => part.paragraphs).map(lines => lines.join(" "))
    expect heard_colors(verse.join(" "), just_left).filter(color => color != showing) == []
  }

  expect_called_back(shift, showing.name)
}

fn expect_called_back(shift: Night, color: Str) {
  stanza = read_notice(shift.served[8]).parts.last()?.paragraphs.last() else panic("no verse")
  call = stanza.join(" ")
  expect Color.all.map(other => other.name).filter(name => lexicon.words(call).has(name)) == [color]
  expect ["owner", "curtain", "Row Fourteen"].all(echo => call.contains(echo))
  expect shift.served[0].contains("Will the owner of the curtain, green, obstructing Row Fourteen")
}

test "a seed sets its prices" {
  prices = night_typed(14, "4, 4, 4, 4, 4, 4").case.ledger.citations.map(citation => citation.price)
  expect prices == [65, 22, 20, 45, 25, 15, 40, 55, 19, 51]
}

// The checksum is of what the program printed before it had a cabinet. It has to be taken afresh
// whenever a first night's verse is meant to change.
test "a night without a cabinet is word for word what it always was" {
  var checksum: u32 = 0
  for seed in 0..200 {
    moves = List.filled_by(8, hour => Move.all[((seed * 2_654_435_761) >> (2 * hour + 8)) % 4])
    checksum = crc.crc32(checksum, night_after(seed, offered(moves)).case_file())
  }

  expect checksum == 2_229_114_211
}
