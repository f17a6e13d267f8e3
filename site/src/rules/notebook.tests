const hunt = Web { links: [:takes(:mice, :cheese), :takes(:cats, :fish), :scares(:cats, :mice)] }

fn found(cages: [Cage; 3]) -> List<(Visitor, Food, Text, Text)> {
  surprises(write_up(hunt, [Night { cages }]))
    .map(it => (it.outsider, it.food, it.open.tag(), it.fenced.tag()))
}

test "a backward effect is noted once" {
  expect found([Cage([:mice]), Cage([:cats, :mice]), Cage([:mice])])
    == [(:cats, :cheese, "1B", "1A")]
}

test "an unfair comparison isn't a surprise" {
  smaller = Cage { open_to: [:mice], piles: [6, 5, 6, 6] }
  expect found([Cage([:cats, :mice]), smaller, Cage([:mice, :ants])]).is_empty()
}

test "a surprise always means that the outsider scares someone" (
  hidden: Web,
  cage: Cage,
  visitor: Visitor,
) {
  var other = cage
  other.toggle_door(visitor)
  for surprise in surprises(write_up(hidden, [Night { cages: [cage, other, cage] }])) {
    expect Visitor.all.any(victim => hidden.has(:scares(surprise.outsider, victim)))
  }
}
