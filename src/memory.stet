// What the attendant remembers of the nights that have reached dawn.
import ./aurora { Color, Excuse, Move }
import ./book { Joke }
import ./money { Pounds }
import ./plot { Attempt, Defect, Ruling, Subplot }

pub data EarlierNight {
  depot: Text,
  attendant: Text,
  driver: Text,
  defect: Defect,
  attempt: Attempt,
  subplot: Subplot,
  excuses: List<Excuse>,
  fine: Pounds,
  color: Color,  // at dawn
  ruling: Ruling,
  jokes: List<Joke>,
}

// The first night comes first. Without a cabinet there are none.
pub data Memory { nights: List<EarlierNight> = [] }

// Returns the number of the night that comes after these.
pub fn Memory.tonight(self) -> Int { @nights.size + 1 }

pub fn Memory.arrears(self) -> Int { @nights.sum(night => Int(night.fine)) }

// Returns the number of the night on which an excuse was first given, or none if it's new to him.
pub fn Memory.first_heard(self, excuse: Excuse) -> Int? {
  // He has heard just the excuses that were given, and dates each to its earliest night.
  claim (result is not none) == @nights.any(night => night.excuses.has(excuse))
  claim if result is some(number) {
    1 <= number <= @nights.size
      and @nights[number - 1].excuses.has(excuse)
      and every at in 0..number - 1 { not @nights[at].excuses.has(excuse) }
  }

  (try @nights.find_where(night => night.excuses.has(excuse))) + 1
}

pub fn Memory.has_heard(self, excuse: Excuse) -> Bool { @first_heard(excuse) is not none }

// Returns how often he has told each joke, leaving out those that he never has.
pub fn Memory.tellings(self) -> Map<Joke, Int> {
  var counts = Map<Joke, Int>()
  for night in @nights {
    for joke in night.jokes { counts.increment(joke) }
  }

  counts
}

// Returns the regulation that he last used for this habit, however long ago.
pub fn Memory.last_ruling(self, habit: Move) -> Ruling? {
  claim (result is not none) == @nights.any(night => night.ruling.habit == habit)
  claim if result is some(ruling) {
    ruling.habit == habit and any at in 0..@nights.size {
      @nights[at].ruling == ruling
        and every later in at + 1..@nights.size { @nights[later].ruling.habit != habit }
    }
  }

  @nights.last_where(night => night.ruling.habit == habit)?.ruling
}

// Returns the choices that have been used least, in the order given. So if they all tie, as they do
// without a cabinet, the seed picks among them just as it would among the choices.
pub fn least_used<T: Copy>(choices: [T], uses: fn(T) -> Int) -> List<T> {
  fewest = choices.map(choice => uses(choice)).min()
  choices.filter(choice => uses(choice) == fewest)
}

expect least_used([3, 10, 4, 20], number => number % 10) == [10, 20]
