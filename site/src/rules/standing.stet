// What the player is told about her web before she presents it.
import ./census { allows, could_be_hidden, count_fitting_webs, no_web_goes_uncounted }
import ./notebook { Entry, write_up }
import ./square { Square }
import ./study { Night }
import ./verdict { judge }
import ./web { Web }

pub type Standing = misfit | could_not_be_hidden | one_of_several | certain

// `fitting_webs` is the census of these entries, which the page has already taken.
pub fn standing_of(sketch: Web, entries: [Entry], fitting_webs: Int) -> Standing {
  claim (result == :misfit) == any entry in entries { not entry.fits(sketch) }
  claim (result == :one_of_several) == (allows(entries, sketch) and fitting_webs > 1)
  claim (result == :certain) == (allows(entries, sketch) and fitting_webs <= 1)

  if not entries.all(entry => entry.fits(sketch)) { return :misfit }
  if not could_be_hidden(sketch) { return :could_not_be_hidden }
  if fitting_webs > 1 { :one_of_several } else { :certain }
}

// Whatever cages she sets, the notebook never rules out the true web. And if she's told that no
// other web fits, hers is marked as right.
pub proof fn the_notebook_can_be_trusted(square: Square, nights: [Night], sketch: Web) {
  spec hidden = square.hidden_web().web
  spec entries = write_up(hidden, nights)
  spec fitting_webs = count_fitting_webs(entries)
  claim allows(entries, hidden) and fitting_webs >= 1
  claim if standing_of(sketch, entries, fitting_webs) == :certain {
    judge(sketch, hidden).errors() == 0
  }

  // The hidden web is always counted, so a sketch that's the only one counted must be that web.
  no_web_goes_uncounted(entries, hidden, hidden)
  if allows(entries, sketch) { no_web_goes_uncounted(entries, sketch, hidden) }
}
