// What the ecologist has written down: each cage that she set, and what was in it at dawn.
import ./cage { Cage }
import ./cast { Food, Visitor }
import ./night { left_over }
import ./study { Night, Spot }
import ./web { Web }

// `night` counts from 1, and `counts` is in the order of Food.all.
pub data Entry { night: Int, spot: Spot, cage: Cage, counts: List<Size> }

pub fn Entry.left(self, food: Food) -> Size { @counts[Int(food)] }

pub fn Entry.gone(self, food: Food) -> Int { @cage.pile(food) - @left(food) }

// A short name, such as "2B" for cage B on the second night.
pub fn Entry.tag(self) -> Text { "{@night}{@spot.letter}" }

pub fn write_up(hidden: Web, nights: [Night]) -> List<Entry> {
  var entries = List<Entry>()
  for index, passed in nights {
    for spot in Spot.all {
      cage = passed.cage(spot)
      counts = Food.all.map(food => left_over(hidden, cage, food))
      entries.push(Entry { night: index + 1, spot, cage, counts })
    }
  }

  entries
}

// Whether a web would have given all of this entry's counts.
pub fn Entry.fits(self, guess: Web) -> Bool {
  Food.all.all(food => left_over(guess, @cage, food) == @left(food))
}

// An earlier cage that was set just like this one, and so has already given its answer.
pub fn find_repeat(entries: [Entry], planned: Cage) -> Entry? {
  entries.first_where(
    entry => entry.cage.piles == planned.piles and differing_doors(entry.cage, planned).is_empty()
  )
}

fn differing_doors(one: Cage, other: Cage) -> List<Visitor> {
  Visitor.all.filter(visitor => one.admits(visitor) != other.admits(visitor))
}

// An effect that ran backward: shutting a visitor out left less of a food, and not more.
pub data Surprise { outsider: Visitor, food: Food, open: Entry, fenced: Entry }

pub fn Surprise.night(self) -> Int { max(@open.night, @fenced.night) }

// Each visitor and food is mentioned once, for the first night on which it could be seen.
pub fn surprises(entries: [Entry]) -> List<Surprise> {
  all = entries.flat_map(open => entries.flat_map(fenced => compare(open, fenced)))
  var firsts = List<Surprise>()
  for surprise in all.sorted_by(it => it.night()) {
    if not firsts.any(it => it.outsider == surprise.outsider and it.food == surprise.food) {
      firsts.push(surprise)
    }
  }

  firsts
}

// It's only a fair comparison if one door differs, and the piles were the same size.
fn compare(open: Entry, fenced: Entry) -> List<Surprise> {
  [outsider] = differing_doors(open.cage, fenced.cage) else return []
  if fenced.cage.admits(outsider) { return [] }
  Food.all
    .filter(
      food => open.cage.pile(food) == fenced.cage.pile(food) and fenced.left(food) < open.left(food)
    )
    .map(food => Surprise { outsider, food, open, fenced })
}
