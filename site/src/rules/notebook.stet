// What the ecologist has written down: each cage that she set, and what was in it at dawn.
import ./cage { Cage }
import ./cast { Food }
import ./night { left_over }
import ./study { Night, Spot }
import ./web { Web }

// `night` counts from 1, and `counts` is in the order of Food.all.
pub data Entry { night: Int, spot: Spot, cage: Cage, counts: List<Size> }

pub fn Entry.left(self, food: Food) -> Size { @counts[Int(food)] }

pub fn Entry.gone(self, food: Food) -> Int { @cage.pile(food) - @left(food) }

// A short name, such as "2B" for cage B on the second night.
pub fn Entry.tag(self) -> Text { "{@night}{@spot.letter}" }

pub fn write_up(hidden: Web, nights: [Night]) -> List<Entry> {
  var entries = List<Entry>()
  for index, passed in nights {
    for spot in Spot.all {
      cage = passed.cage(spot)
      counts = Food.all.map(food => left_over(hidden, cage, food))
      entries.push(Entry { night: index + 1, spot, cage, counts })
    }
  }

  entries
}
