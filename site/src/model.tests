// Compares the rules with the model in plain.tests, on the themes of generated.tests.
import json
import ./address { Address }
import ./generated { any_theme, part_count }
import ./painting { Painting }
import ./plain
import ./review { Review }
import ./search
import ./theme { Theme }

test "every color and every contrast is the model's" (seed: u64) {
  theme = any_theme(seed)
  painting = Painting(theme)
  for cell in plain.cells(theme) {
    expect painting.own.get(cell) == plain.own(theme, cell)
    expect painting.blended.get(cell) == plain.blended(theme, cell)
    expect painting.pair(cell).map(pair => Int(pair.ratio))
      == plain.ratio(theme, cell).map(ratio => ratio.floor().to_int_clamped(0, 9999))
    expect theme.target(cell).map(target => Int(target)) == plain.target(theme, cell)
    expect painting.passes(cell) == plain.passes(theme, cell)
  }
}

test "a cell that isn't shown looks just like Rest, and hides no failure" (seed: u64) {
  painting = Painting(any_theme(seed))
  for cell in painting.theme.addresses().filter(cell => not painting.theme.is_used(cell)) {
    rest = Address { ..cell, state: :rest }
    expect painting.blended.get(cell) == painting.blended.get(rest)
    expect painting.background(cell) == painting.background(rest)
    if painting.is_failing(cell) { expect painting.is_failing(rest) }
  }
}

test "the cells in use, and those that pass, fail or can't be measured, are the model's" (
  seed: u64,
) {
  theme = any_theme(seed)
  review = Review(Painting(theme))
  used = plain.cells(theme).filter(cell => plain.is_in_use(theme, cell))
  checked = used.filter(cell => plain.target(theme, cell) is not none)
  expect theme.used_cells() == used
  expect review.passing == checked.filter(cell => plain.passes(theme, cell))
  expect review.failing == checked.filter(cell => plain.fails_target(theme, cell))
  expect review.unmeasured == checked.filter(cell => plain.ratio(theme, cell) is none)
}

test "the look-alikes are the model's, and each is marked on both of its cells" (seed: u64) {
  theme = any_theme(seed)
  review = Review(Painting(theme))
  wanted = plain.look_alikes(theme)
  expect review.twins.map(twins => (twins.first, twins.second)) == wanted
  for cell in plain.cells(theme) {
    expect review.twins_of(cell)
      == plain.cells(theme).filter(other => wanted.has((cell, other)) or wanted.has((other, cell)))
  }
}

test "a cell is marked with the loops and the missing parts that the model finds" (seed: u64) {
  theme = any_theme(seed)
  review = Review(Painting(theme))
  for cell in theme.used_cells() {
    for kind in [false, true] {
      expect review.loops_through(cell).any(found => found.is_of_surfaces == kind)
        == plain.is_in_loop(theme, cell, kind)
    }

    expect Set.of(review.gaps.filter(gap => gap.cell == cell).map(gap => gap.missing))
      == Set.of(plain.missing_parts(theme, cell))
  }
}

test "a color is missing only if the review names a loop or a missing part" (seed: u64) {
  painting = Painting(any_theme(seed))
  review = Review(painting)
  expect (painting.blended.size == part_count * 5)
    == (review.loops.is_empty() and review.gaps.is_empty())
}

test "by the model, each repair mends its pair and does no harm" (seed: u64) {
  set_time_limit(120s)
  theme = any_theme(seed)
  painting = Painting(theme)
  goal = Review(painting).failing.first() else return
  var repairs = search.advise(painting, goal).suggestions.map(suggestion => suggestion.repair)
  if search.repair_all(painting) is some(repair) { repairs.push(repair) }

  for repair in repairs {
    // This is the theme as it would be after a reload.
    after = json.decode<Theme>(json.encode(repair.after.theme))
    expect plain.passes(after, repair.goal)
    for cell in plain.cells(theme) {
      if plain.passes(theme, cell) { expect plain.passes(after, cell) }
      if plain.is_locked(theme, cell) {
        expect plain.own(after, cell) == plain.own(theme, cell)
        expect plain.blended(after, cell) == plain.blended(theme, cell)
      }
    }
  }
}

test "the generated themes have enough in them for those tests to mean something" {
  paintings = List.filled_by(100, seed => Painting(any_theme(u64(seed))))
  reviews = paintings.map(painting => Review(painting))
  expect reviews.count(review => not review.loops.is_empty()) >= 10
  expect reviews.count(review => review.loops.any(found => found.is_of_surfaces)) >= 5
  expect reviews.count(review => review.loops.any(found => not found.is_of_surfaces)) >= 5
  expect reviews.count(review => not review.gaps.is_empty()) >= 5
  expect reviews.count(review => not review.twins.is_empty()) >= 20
  expect reviews.count(review => not review.unmeasured.is_empty()) >= 20
  expect paintings.count(painting => search.repair_all(painting) is not none) >= 20
}
