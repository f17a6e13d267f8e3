import ./rules/cast { Food }
import ./rules/night { fates, left_over }
import ./rules/web { Link }

type Tick = Int where 0 <= it <= 500

fn left_of(frame: Frame, food: Food) -> Int {
  frame.props.count(prop => prop.bite.food == food and not prop.is_gone())
}

test "every frame has each scrap once" (web: Web, cage: Cage, tick: Tick) {
  frame = frame_at(web, cage, F64(tick) / 100.0)
  expect frame.props.size == cage.scraps()
  expect Set.of(frame.props.map(prop => prop.bite)).size == cage.scraps()
  Tally { eaten, swept, left } = frame.tally()
  expect eaten + swept + left == cage.scraps()
}

test "a replay starts with full plates, and ends with the count at dawn" (
  web: Web,
  cage: Cage,
  food: Food,
) {
  expect left_of(frame_at(web, cage, 0.0), food) == cage.pile(food)
  expect left_of(frame_at(web, cage, dawn), food) == left_over(web, cage, food)
}

test "each scrap flies to whoever took it" (web: Web, cage: Cage, tick: Tick) {
  for prop in frame_at(web, cage, F64(tick) / 100.0).props {
    expect fates(web, cage, prop.bite.food)[prop.bite.scrap]
      == (prop.taker.map(fate_with) else :left)
  }
}

test "the largest pile is shared out to the last scrap" {
  feast = Web { links: Visitor.all.map(it => Link.takes(it, :fish)) }
  cage = Cage { open_to: Visitor.all, piles: [1, 0, 12, 0] }
  expect frame_at(feast, cage, dawn).tally() == Tally { eaten: 8, swept: 4, left: 1 }
}

test "a visitor who is shut out never crosses the threshold" (web: Web, cage: Cage, tick: Tick) {
  for actor in frame_at(web, cage, F64(tick) / 100.0).actors {
    expect cage.admits(actor.visitor) or actor.pose.at.y > floor_y + 10.0
  }
}

test "a scared visitor blames only the guests who scare it" {
  web = Web { links: [:scares(:sweeper, :cats), :scares(:cats, :mice), :scares(:pigeons, :mice)] }
  visits = frame_at(web, Cage([:sweeper, :cats, :pigeons, :mice]), dawn).actors.map(it => it.visit)
  expect visits == [:came([]), :scared([:sweeper]), :came([]), :scared([:pigeons]), :shut_out]
}
