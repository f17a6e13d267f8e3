// Who comes to the square, and what they find there.
import json { Json }

part proofs/cast

// Visitors arrive in this order, which is also from largest to smallest. A helping is how many
// scraps a visitor takes from each pile that it likes.
pub table Visitor | label: Str | helping: Size | hour: Str {
  sweeper         | "Sweeper"  | 4             | "9 pm"
  cats            | "Cats"     | 3             | "11 pm"
  pigeons         | "Pigeons"  | 2             | "1 am"
  mice            | "Mice"     | 2             | "3 am"
  ants            | "Ants"     | 1             | "5 am"
}

pub Visitor is Json

pub fn Visitor.comes_before(self, other: Visitor) -> Bool { Int(self) < Int(other) }

pub table Food | label: Str {
  bread        | "Bread"
  cheese       | "Cheese"
  fish         | "Fish"
  apple        | "Apple"
}

pub Food is Json

pub spec fn has_bit(number: Int, bit: Int) -> Bool { bit >= 0 and (number >> bit) & 1 == 1 }

pub spec fn is_choice<T: Copy + Equal>(items: [T], number: Int, choice: [T]) -> Bool {
  opaque

  (every bit, item in items { not has_bit(number, bit) or choice.has(item) })
    and (every item in choice {
      any bit in 0..items.size { items[bit] == item and has_bit(number, bit) }
    })
}

// Every way to choose some of the items. The choice at position n has the items whose bits are set
// in n.
pub fn subsets<T: Copy + Equal>(items: [T]) -> List<List<T>> {
  require items.size <= 16
  claim result.size == 1 << items.size
  claim every number, choice in result { is_choice(items, number, choice) }

  var chosen: List<List<T>> = [[]]
  for at, item in items {
    invariant chosen.size == 1 << at
    invariant every number, choice in chosen { is_choice(items[..at], number, choice) }

    prove every number, choice in chosen {
      is_choice(items[..at + 1], number, choice)
        and is_choice(items[..at + 1], number + (1 << at), choice + [item])
    } by {
      one_more_item(items, at, number, choice)
    }

    chosen.append(chosen.map(others => others + [item]))
  }

  chosen
}
