import ./square { Place, Square, max_number }
import ./study { Study }

// How many nights it takes to leave one web, with the first as it's set and the rest as suggested.
fn nights_to_one_web(square: Square) -> Int {
  hidden = square.hidden_web().web
  var nights = [Study(square).plan].list()
  while suggest(write_up(hidden, nights)) is some(night) {
    nights.push(night)
    if nights.size > 5 { break }
  }

  nights.size
}

test "suggestions leave one web by the fifth dawn in every square, and by the fourth in most" {
  set_time_limit(600s)
  place = each(Place.all)
  taken = List.filled_by(max_number, at => nights_to_one_web(Square { place, number: at + 1 }))
  expect taken.all(nights => nights <= 5)
  expect 10 * taken.count(nights => nights <= 4) >= 9 * max_number
}

test "whichever of the first square's four webs is true, the suggested night leaves only that one" {
  square = Square { place: :village, number: 216 }
  first = Study(square).plan
  entries = write_up(square.hidden_web().web, [first])
  night = suggest(entries) else panic("there's no suggestion")
  possible = sample_webs(entries, 9)
  expect possible.map(web => count_fitting_webs(write_up(web, [first, night]))) == [1, 1, 1, 1]
}

type Nights = List<Night> where it.size <= 4

// The player may have set any cages, and any possible web may be the true one.
test "whatever a suggested night shows, fewer webs are possible after it" (
  square: Square,
  nights: Nights,
) {
  set_time_limit(240s)
  entries = write_up(square.hidden_web().web, nights)
  before = count_fitting_webs(entries)
  suggested = suggest(entries)
  expect (suggested is none) == (before == 1)
  night = suggested else return
  expect night.cages.all(cage => find_repeat(entries, cage) is none)
  for web in sample_webs(entries, 3) {
    expect 1 <= count_fitting_webs(write_up(web, nights + [night])) < before
  }
}

// Half of all webs have any one link, so these are far more tangled than a square's.
test "suggestions find any web that could be hidden, and not just the squares' own" {
  set_time_limit(240s)
  for hidden in sample_webs([], 30) {
    var nights = List<Night>(), before = count_fitting_webs([])
    while suggest(write_up(hidden, nights)) is some(night) {
      nights.push(night)
      after = count_fitting_webs(write_up(hidden, nights))
      expect 1 <= after < before
      before = after
    }

    expect before == 1
  }
}
