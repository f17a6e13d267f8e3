// The sweeper scares the cats, who scare the mice, who share the cheese with the ants.
const chain = Web {
  links: [
    :takes(:sweeper, :bread),
    :takes(:cats, :fish),
    :takes(:mice, :cheese),
    :takes(:ants, :cheese),
    :scares(:sweeper, :cats),
    :scares(:cats, :mice),
  ],
}

fn counts(web: Web, cage: Cage) -> List<Int> { Food.all.map(food => left_over(web, cage, food)) }

test "a closed cage keeps every scrap" { expect counts(chain, Cage([])) == [6, 6, 6, 6] }

test "shutting out the cats frees the mice to feast" {
  expect counts(chain, Cage([:cats, :mice])) == [6, 6, 3, 6]
  expect counts(chain, Cage([:mice])) == [6, 4, 6, 6]
}

test "a visitor who was scared off scares nobody" {
  expect guests(chain, Cage([:sweeper, :cats, :mice])) == [:sweeper, :mice]
  expect counts(chain, Cage([:sweeper, :cats, :mice])) == [2, 4, 6, 6]
}

test "the first to come is served first when a pile runs short" {
  cage = Cage { open_to: [:ants, :mice, :sweeper], piles: [5, 2, 0, 0] }
  expect fates(chain, cage, :cheese) == [:eaten(:mice), :eaten(:mice)]
  expect fates(chain, cage, :bread) == [:swept, :swept, :swept, :swept, :left]
  expect fates(chain, cage, :fish).is_empty()
}

// This model follows each scrap by itself, where the real code hands out whole helpings.
fn model_is_inside(web: Web, cage: Cage, visitor: Visitor) -> Bool {
  earlier = Visitor.all[..Int(visitor)]
  is_scared =
    earlier.any(it => web.links.has(:scares(it, visitor)) and model_is_inside(web, cage, it))
  cage.open_to.has(visitor) and not is_scared
}

fn model_fate(web: Web, cage: Cage, food: Food, scrap: Int) -> Fate {
  var taken = 0
  for at, helping in [4, 3, 2, 2, 1] {
    visitor = Visitor.all[at]
    if model_is_inside(web, cage, visitor) and web.links.has(:takes(visitor, food)) {
      taken += helping
      if scrap < taken {
        return if at == 0 { :swept } else { :eaten(visitor) }
      }
    }
  }

  :left
}

test "a night agrees with a plain model" (web: Web, cage: Cage, food: Food) {
  expected = List.filled_by(cage.pile(food), scrap => model_fate(web, cage, food, scrap))
  expect fates(web, cage, food) == expected
}
