import ../art/figures { Portrait }
import ../rules/cage { Cage }
import ../rules/cast { Visitor }
import ../words

// All five visitors in a row, with those who were shut out of a cage faded.
pub view GuestList(cage: Cage) {
  <span class="guest-list" role="img" aria-label="Open to {words.admitted(cage)}">
    for visitor in Visitor.all {
      <span class.shut-out={not cage.admits(visitor)}><Portrait visitor={visitor}/></span>
    }
  </span>
}
