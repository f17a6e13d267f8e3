import codec
import sha256
import ./web { possible_links }

fn taken(web: Web, open_to: [Visitor], food: Food) -> Int {
  6 - left_over(web, Cage(open_to), food)
}

// A plodding ecologist, who sees only the counts. She tries each visitor alone, and then each pair.
// Returns what she finds, and how many cages it took.
fn survey(hidden: Web) -> (Web, Int) {
  var found = Web {
    links: possible_diets.filter(
      link => link is :takes(visitor, food) and taken(hidden, [visitor], food) > 0
    ),
  }

  var cages = Visitor.all.size

  // Later victims go first, so a loiterer's own victims are known before she asks who scares it.
  for victim in Visitor.all.reversed() {
    for bully in Visitor.all.reversed().filter(it => it.comes_before(victim)) {
      doors = doors_to_test(found, bully, victim)
      if Food.all.any(food => taken(hidden, doors, food) != taken(found, doors, food)) {
        found = found.plus(:scares(bully, victim))
      }

      cages += 1
    }
  }

  (found, cages)
}

fn doors_to_test(found: Web, bully: Visitor, victim: Visitor) -> List<Visitor> {
  if not found.takes_nothing(victim) { return [bully, victim] }
  go_between = Visitor.all.first_where(
    it => found.has(:scares(victim, it)) and not found.has(:scares(bully, it))
  )
  [bully, victim, go_between else victim]
}

// A proof says nothing of a call that never ends, so this also shows that each square gets made.
test "every square has an effect that runs backward" {
  set_time_limit(120s)
  place = each(Place.all)
  for number in 1..=max_number {
    hidden = Square { place, number }.hidden_web().web
    expect Visitor.all.any(outsider => {
      others = Visitor.all.filter(it => it != outsider)
      Food.all.any(food => taken(hidden, others, food) > taken(hidden, Visitor.all, food))
    })
  }
}

test "fifteen cages are enough to find every square's web" {
  set_time_limit(120s)
  place = each(Place.all)
  for number in 1..=max_number {
    hidden = Square { place, number }.hidden_web().web
    (found, cages) = survey(hidden)
    expect cages == 15
    expect found.links.size == hidden.links.size and hidden.links.all(link => found.has(link))
    expect Visitor.all.count(it => hidden.takes_nothing(it)) == if place == :city { 1 } else { 0 }
  }
}

// If this fails, every saved game has had its answer changed.
test "a square's number always gives the same web" {
  expect Square { place: :village, number: 216 }.hidden_web().web.links == [
    :scares(:mice, :ants), :scares(:cats, :mice), :takes(:sweeper, :apple), :takes(:cats, :fish),
    :takes(:pigeons, :bread), :takes(:mice, :cheese), :takes(:ants, :apple),
    :takes(:pigeons, :cheese), :takes(:sweeper, :fish), :takes(:ants, :bread),
  ]
}

// A digest of which links each of a kind's 999 squares has.
fn fingerprint(place: Place) -> Text {
  rows = List.filled_by(999, at => {
    hidden = Square { place, number: at + 1 }.hidden_web().web
    possible_links.map(link => if hidden.has(link) { "1" } else { "0" }).join("")
  })

  codec.hex(sha256.sha256(rows.join("\n")))
}

// These were recorded from the first version of the page. If one differs, mend the generator, since
// a new digest would change the answers of saved games.
table recorded_fingerprint(place: Place) -> Str {
  :village => "ef322511df62ec739e1c7bbe4106b938a463e955412d63aa53eea288003949c1"
  :town    => "68d0806fc0466a3b1809566a617649838fafcedd619c12dff887c4e8f8f665f0"
  :city    => "0b3f21eaae9004f075ba70c73c78eba160b8bdea44d86847663c604d2e14c1fb"
}

test "every square has the web that it has always had" {
  set_time_limit(120s)
  place = each(Place.all)
  expect fingerprint(place) == recorded_fingerprint(place)
}
