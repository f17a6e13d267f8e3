// What the player has made of each link. Only the drawn ones are in her web: a cross is a note.
import ./web { Link, Web }

// A press on the chart moves a link on to the next of these.
pub table Mark | label: Str {
  blank        | "blank"
  drawn        | "drawn"
  crossed      | "crossed out"
}

pub fn Mark.next(self) -> Mark { Mark.all[(Int(self) + 1) % Mark.all.size] }

pub data Chart { sketch: Web = Web {}, crosses: List<Link> = [] }

pub fn Chart.mark(self, link: Link) -> Mark {
  claim (result == :drawn) == @sketch.has(link)
  claim (result == :blank) == not (@sketch.has(link) or @crosses.has(link))

  if @sketch.has(link) { :drawn } else if @crosses.has(link) { :crossed } else { :blank }
}
