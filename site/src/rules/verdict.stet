// How a presented web compares with the hidden one.
import ./web { Link, Web }

pub data Verdict { found: List<Link>, missed: List<Link>, mistaken: List<Link> }

pub fn judge(sketch: Web, hidden: Web) -> Verdict {
  claim every link: Link {
    result.found.has(link) == (hidden.has(link) and sketch.has(link))
      and result.missed.has(link) == (hidden.has(link) and not sketch.has(link))
      and result.mistaken.has(link) == (sketch.has(link) and not hidden.has(link))
  }

  // Nobody is refused credit for the right web, or given it for a wrong one.
  claim (result.errors() == 0) == every link: Link { sketch.has(link) == hidden.has(link) }

  Verdict {
    found: hidden.links.filter(link => sketch.has(link)),
    missed: hidden.links.filter(link => not sketch.has(link)),
    mistaken: sketch.links.filter(link => not hidden.has(link)),
  }
}

pub fn Verdict.errors(self) -> Int { @missed.size + @mistaken.size }

pub const max_stars = 3

pub table stars(errors: Int, nights: Int, is_helped: Bool) -> Int {
  0 | 1..=3 | false => 3
  0 | 1..=4 | _     => 2
  0 | _     | _     => 1
  _ | _     | _     => 0
}

// The stars are as "How to play" promises, and a web with any error gets none.
pub proof fn stars_are_earned(sketch: Web, hidden: Web, nights: Int, is_helped: Bool) {
  require 1 <= nights <= 5

  spec is_exact = every link: Link { sketch.has(link) == hidden.has(link) }
  claim stars(judge(sketch, hidden).errors(), nights, is_helped)
    == if is_exact {
      min(if is_helped { 2 } else { 3 }, 6 - nights)
    } else {
      0
    }
}

pub proof fn help_never_earns_three_stars(errors: Int, nights: Int) {
  claim stars(errors, nights, true) < 3
}

expect [2, 3, 4, 5].map(nights => stars(0, nights, false)) == [3, 3, 2, 1]
  and stars(1, 2, false) == 0

expect [2, 3, 4, 5].map(nights => stars(0, nights, true)) == [2, 2, 2, 1] and stars(1, 2, true) == 0
