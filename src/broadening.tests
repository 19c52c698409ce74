import ../share/bylines { FloorDetail }

const everything = Facts { floor: :floor, shows_stairwell: true }

fn at(floor: Floor, stairwell: Str) -> Place { Place { floor, stairwell } }

// Six floors in bands of three. Each has two homes in stairwell A and one in B, except that floor
// 6 has only one in A.
fn sample(needed: Size, shown: Byline = Byline {}) -> Cover {
  var homes = [at(6, "A")].map(it => it)
  for floor in 1..=5 {
    homes.extend([at(floor, "A"), at(floor, "A"), at(floor, "B")])
  }

  Cover { homes, shown, needed, bands: Bands { tower: Floors { low: 1, high: 6 }, size: 3 } }
}

fn signed(cover: Cover, home: Place, facts: Facts) -> Text {
  chosen = cover.choose(home, facts) else return "nothing"
  "{chosen.byline.whereabouts()}: {chosen.households}"
}

test "a byline broadens from a floor to a band to the building, as more cover is needed" {
  (needed, expected) = each(
    (2, "on floor 2, stairwell A: 2"),
    (3, "on floor 2: 3"),
    (4, "on floors 1–3, stairwell A: 6"),
    (7, "on floors 1–3: 9"),
    (10, "in stairwell A: 11"),
    (16, "in the building: 16"),
    (17, "nothing"),
  )
  expect signed(sample(needed), at(2, "A"), everything) == expected
}

test "a byline shows only the facts that were offered" {
  (floor, shows_stairwell, expected) = each(
    (FloorDetail.floor, false, "on floor 2: 3"),
    (FloorDetail.band, true, "on floors 1–3, stairwell B: 3"),
    (FloorDetail.band, false, "on floors 1–3: 9"),
    (FloorDetail.hidden, true, "in stairwell B: 5"),
    (FloorDetail.hidden, false, "in the building: 16"),
  )
  expect signed(sample(3), at(2, "B"), Facts { floor, shows_stairwell }) == expected
}

test "a stairwell that's safe by itself is held back once the floor has been shown" {
  cover = sample(3, shown: Byline { floors: Floors { low: 2, high: 2 } })
  expect signed(cover, at(2, "B"), Facts { floor: :hidden, shows_stairwell: true })
    == "in the building: 3"
}

test "a band is telling if only one small floor would be given it" {
  (cover, facts) = (sample(3), Facts { floor: :floor, shows_stairwell: false })
  expect cover.is_telling(cover.choose(at(6, "A"), facts) else never, facts)
  expect not cover.is_telling(cover.choose(at(5, "A"), facts) else never, facts)
  banded = Facts { floor: :band, shows_stairwell: false }
  expect not cover.is_telling(cover.choose(at(6, "A"), banded) else never, banded)
}

test "bands start at the lowest floor, and take in any that are left over at the top" {
  bands = Bands { tower: Floors { low: 0, high: 7 }, size: 3 }
  expect [0, 2, 3, 7].map(floor => Byline { floors: bands.around(floor) }.whereabouts())
    == ["on floors G–2", "on floors G–2", "on floors 3–7", "on floors 3–7"]
}

type LowFloor = Int where 1 <= it <= 7

// This keeps the whole list of bylines, as a reader would, and counts from that.
test "however an alias goes on, its bylines together fit enough households" (
  others: List<(LowFloor, Bool)>,
  own: (LowFloor, Bool),
  offers: List<Facts>,
) {
  homes = (others + [own]).map(((floor, is_east)) => at(floor, if is_east { "E" } else { "W" }))
  home = homes[others.size]
  bands = Bands { tower: Floors { low: 1, high: 7 }, size: 2 }
  var cover = Cover { homes, shown: Byline {}, needed: 3, bands }, published = List<Byline>()
  for facts in offers {
    chosen = cover.choose(home, facts) else {
      expect homes.size < 3
      return
    }

    published.push(chosen.byline)
    suspects = homes.filter(other => published.all(byline => byline.fits(other)))
    expect suspects.size == chosen.households and suspects.size >= 3 and suspects.has(home)
    cover.shown = chosen.together
  }
}
