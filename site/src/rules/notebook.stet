// What the ecologist has written down: each cage that she set, and what was in it at dawn.
import ./cage { Cage }
import ./cast { Food, Visitor }
import ./night { left_over, only_doors_decide }
import ./study { Night, Spot }
import ./web { Web }

// `night` counts from 1, and `counts` is in the order of Food.all.
pub data Entry { night: Int, spot: Spot, cage: Cage, counts: List<Size> }
  where counts.size == Food.all.size

pub fn Entry.left(self, food: Food) -> Size { @counts[Int(food)] }

pub fn Entry.gone(self, food: Food) -> Int { @cage.pile(food) - @left(food) }

// A short name, such as "2B" for cage B on the second night.
pub fn Entry.tag(self) -> Text { "{@night}{@spot.letter}" }

pub spec fn is_true_record(entry: Entry, at: Int, hidden: Web, nights: [Night]) -> Bool {
  0 <= at < 3 * nights.size
    and entry.night == at / 3 + 1
    and Int(entry.spot) == at % 3
    and entry.cage == nights[at / 3].cages[at % 3]
    and every food: Food { entry.left(food) == left_over(hidden, entry.cage, food) }
}

pub fn write_up(hidden: Web, nights: [Night]) -> List<Entry> {
  // Each cage of each night is there once, in order, with the counts that its night left.
  claim result.size == 3 * nights.size
  claim every at, entry in result { is_true_record(entry, at, hidden, nights) }

  var entries = List<Entry>()
  for index, passed in nights {
    for spot in Spot.all {
      cage = passed.cage(spot)
      counts = Food.all.map(food => left_over(hidden, cage, food))
      entries.push(Entry { night: index + 1, spot, cage, counts })
    }
  }

  entries
}

// Whether a web would have given all of this entry's counts.
pub fn Entry.fits(self, guess: Web) -> Bool {
  claim result == every food: Food { left_over(guess, @cage, food) == @left(food) }

  Food.all.all(food => left_over(guess, @cage, food) == @left(food))
}

spec fn is_set_alike(one: Cage, other: Cage) -> Bool {
  (every food: Food { one.pile(food) == other.pile(food) })
    and (every visitor: Visitor { one.admits(visitor) == other.admits(visitor) })
}

// An earlier cage that was set just like this one, and so has already given its answer.
pub fn find_repeat(entries: [Entry], planned: Cage) -> Entry? {
  claim (result is none) == every entry in entries { not is_set_alike(entry.cage, planned) }
  claim if result is some(entry) { entries.has(entry) and is_set_alike(entry.cage, planned) }

  entries.first_where(
    entry => entry.cage.piles == planned.piles and differing_doors(entry.cage, planned).is_empty()
  )
}

// The player is never told "nothing new" of a cage that could have taught her something.
pub proof fn a_repeat_is_nothing_new(entries: [Entry], planned: Cage, hidden: Web, food: Food) {
  claim if find_repeat(entries, planned) is some(entry) {
    left_over(hidden, planned, food) == left_over(hidden, entry.cage, food)
  }

  if find_repeat(entries, planned) is some(entry) {
    only_doors_decide(hidden, planned, entry.cage, food)
  }
}

fn differing_doors(one: Cage, other: Cage) -> List<Visitor> {
  claim every it: Visitor { result.has(it) == (one.admits(it) != other.admits(it)) }

  Visitor.all.filter(visitor => one.admits(visitor) != other.admits(visitor))
}

// An effect that ran backward: shutting a visitor out left less of these foods, and not more.
pub data Surprise { outsider: Visitor, foods: List<Food>, open: Entry, fenced: Entry }

pub fn Surprise.night(self) -> Int { max(@open.night, @fenced.night) }

spec fn Surprise.is_real(self) -> Bool {
  @open.cage.admits(@outsider)
    and (every it: Visitor {
      @fenced.cage.admits(it) == (@open.cage.admits(it) and it != @outsider)
    })
    and not @foods.is_empty()
    and every food in @foods {
      @open.cage.pile(food) == @fenced.cage.pile(food) and @fenced.left(food) < @open.left(food)
    }
}

spec fn Surprise.is_shown_by(self, entries: [Entry]) -> Bool {
  opaque

  @is_real() and entries.has(@open) and entries.has(@fenced)
}

// Each visitor and food is mentioned once, for the first night on which it could be seen. The foods
// that the same two cages show are mentioned together.
pub fn surprises(entries: [Entry]) -> List<Surprise> {
  claim every it in result { it.is_shown_by(entries) }

  all = entries.flat_map(open => entries.filter_map(fenced => compare(open, fenced)))
  prove every it in all { it.is_shown_by(entries) }
  var firsts = List<Surprise>()
  for surprise in all.sorted_by(it => it.night()) {
    // Only surprises that were found above are kept.
    invariant every it in firsts { it.is_shown_by(entries) }

    foods = surprise.foods.filter(
      food => not firsts.any(it => it.outsider == surprise.outsider and it.foods.has(food))
    )
    if not foods.is_empty() { firsts.push(Surprise { ..surprise, foods }) }
  }

  firsts
}

// It's only a fair comparison if one door differs, and the piles were the same size.
fn compare(open: Entry, fenced: Entry) -> Surprise? {
  claim if result is some(it) { it.is_real() and it.open == open and it.fenced == fenced }

  [outsider] = differing_doors(open.cage, fenced.cage) else return none
  foods = Food.all.filter(
    food => open.cage.pile(food) == fenced.cage.pile(food) and fenced.left(food) < open.left(food)
  )
  if fenced.cage.admits(outsider) or foods.is_empty() { return none }
  Surprise { outsider, foods, open, fenced }
}
