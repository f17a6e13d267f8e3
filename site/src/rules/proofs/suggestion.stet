// What one more night does to the webs that the notebook allows.
part of suggestion

proof fn the_next_dawn(hidden: Web, nights: [Night], night: Night, later: [Night]) {
  require later == nights + [night]

  spec before = write_up(hidden, nights)
  spec after = write_up(hidden, later)
  claim every web: Web {
    if allows(after, web) { allows(before, web) and not tells_apart(night, web, hidden) }
  } by {
    if allows(after, web) {
      prove every at in 0..3 {
        after[before.size + at].cage == night.cages[at] and after[before.size + at].fits(web)
      }
    }
  }
}
