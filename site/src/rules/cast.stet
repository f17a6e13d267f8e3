// Who comes to the square, and what they find there.
import json { Json }

// Visitors arrive in this order, which is also from largest to smallest. A helping is how many
// scraps a visitor takes from each pile that it likes.
pub table Visitor | label: Str | helping: Size | hour: Str {
  sweeper         | "Sweeper"  | 4             | "9 pm"
  cats            | "Cats"     | 3             | "11 pm"
  pigeons         | "Pigeons"  | 2             | "1 am"
  mice            | "Mice"     | 2             | "3 am"
  ants            | "Ants"     | 1             | "5 am"
}

pub Visitor is Json

pub fn Visitor.comes_before(self, other: Visitor) -> Bool { Int(self) < Int(other) }

pub table Food | label: Str {
  bread        | "Bread"
  cheese       | "Cheese"
  fish         | "Fish"
  apple        | "Apple"
}

pub Food is Json

// Every way to choose some of the items. The choice at position n has the items whose bits are set
// in n.
pub fn subsets<T: Copy>(items: [T]) -> List<List<T>> {
  var chosen: List<List<T>> = [[]]
  for item in items { chosen.append(chosen.map(others => others + [item])) }
  chosen
}
