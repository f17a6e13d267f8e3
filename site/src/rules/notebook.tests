const hunt = Web { links: [:takes(:mice, :cheese), :takes(:cats, :fish), :scares(:cats, :mice)] }

fn found(cages: [Cage; 3]) -> List<(Visitor, List<Food>, Text, Text)> {
  surprises(write_up(hunt, [Night { cages }]))
    .map(it => (it.outsider, it.foods, it.open.tag(), it.fenced.tag()))
}

test "a backward effect is noted once" {
  expect found([Cage([:mice]), Cage([:cats, :mice]), Cage([:mice])])
    == [(:cats, [:cheese], "1B", "1A")]
}

test "an unfair comparison isn't a surprise" {
  smaller = Cage { open_to: [:mice], piles: [6, 5, 6, 6] }
  expect found([Cage([:cats, :mice]), smaller, Cage([:mice, :ants])]).is_empty()
}

test "a surprise always means that the outsider scares someone" (
  hidden: Web,
  cage: Cage,
  visitor: Visitor,
) {
  var other = cage
  other.toggle_door(visitor)
  for surprise in surprises(write_up(hidden, [Night { cages: [cage, other, cage] }])) {
    expect Visitor.all.any(victim => hidden.has(:scares(surprise.outsider, victim)))
  }
}

test "a cage is a repeat only if each pile is the same, however its doors were listed" {
  entries = write_up(hunt, [Night { cages: [Cage([:mice]), Cage([:cats, :mice]), Cage([:mice])] }])
  expect find_repeat(entries, Cage([:mice]))?.tag() == "1A"
  expect find_repeat(entries, Cage([:mice, :cats]))?.tag() == "1B"
  expect find_repeat(entries, Cage([:cats])) is none
  expect find_repeat(entries, Cage { open_to: [:mice], piles: [5, 7, 6, 6] }) is none
}

fn summaries(hidden: Web, nights: [Night]) -> List<Text> {
  surprises(write_up(hidden, nights)).map(it => {
    foods = it.foods.map(food => food.name).join(",")
    "{it.outsider.name} {foods} {it.open.tag()} {it.fenced.tag()}"
  })
}

test "each backward effect is noted, for the first night on which it could be seen" {
  hidden = hunt.plus(:takes(:mice, :apple)).plus(:scares(:pigeons, :mice))
  nights = [
    Night { cages: [Cage([:cats, :mice, :ants]), Cage([:mice]), Cage([])] },
    Night { cages: [Cage([:cats, :mice]), Cage([]), Cage([])] },
    Night { cages: [Cage([:mice, :ants]), Cage([:pigeons, :mice]), Cage([])] },
  ]
  expect summaries(hidden, nights) == ["cats cheese,apple 2A 1B", "pigeons cheese,apple 3B 1B"]
}

test "foods share a note only if the same two cages show them, and none is noted twice" {
  hidden = hunt.plus(:takes(:mice, :apple)).plus(:takes(:mice, :bread))
  no_cheese = Cage { open_to: [:mice], piles: [6, 0, 6, 6] }
  nights = [Night { cages: [Cage([:cats, :mice]), no_cheese, Cage([:mice])] }]
  expect summaries(hidden, nights) == ["cats bread,apple 1A 1B", "cats cheese 1A 1C"]
}
