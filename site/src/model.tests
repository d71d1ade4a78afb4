// Compares the rules with the model in plain.tests, on the themes of generated.tests.
import colors { Color }
import json
import ./address { Address }
import ./change { Change, changed }
import ./export { Format }
import ./generated { any_button, any_grays, any_leaning, any_theme, any_vivid, part_count }
import ./helpers { read_export }
import ./painting { Painting }
import ./plain
import ./plan { Plan }
import ./repair { Repair }
import ./review { Review }
import ./search
import ./theme { Theme }

test "every color and every contrast is the model's" (seed: u64) {
  theme = any_theme(seed)
  painting = Painting(theme)
  for cell in plain.cells(theme) {
    expect painting.own.get(cell) == plain.own(theme, cell)
    expect painting.blended.get(cell) == plain.blended(theme, cell)
    expect painting.pair(cell).map(pair => Int(pair.ratio))
      == plain.ratio(theme, cell).map(ratio => ratio.floor().to_int_clamped(0, 9999))
    expect theme.target(cell).map(target => Int(target)) == plain.target(theme, cell)
    expect painting.passes(cell) == plain.passes(theme, cell)
  }
}

test "a cell that isn't shown looks just like Rest, and hides no failure" (seed: u64) {
  painting = Painting(any_theme(seed))
  for cell in painting.theme.addresses().filter(cell => not painting.theme.is_used(cell)) {
    rest = Address { ..cell, state: :rest }
    expect painting.blended.get(cell) == painting.blended.get(rest)
    expect painting.background(cell) == painting.background(rest)
    if painting.is_failing(cell) { expect painting.is_failing(rest) }
  }
}

test "the cells in use, and those that pass, fail or can't be measured, are the model's" (
  seed: u64,
) {
  theme = any_theme(seed)
  review = Review(Painting(theme))
  used = plain.cells(theme).filter(cell => plain.is_in_use(theme, cell))
  checked = used.filter(cell => plain.target(theme, cell) is not none)
  expect theme.used_cells() == used
  expect review.passing == checked.filter(cell => plain.passes(theme, cell))
  expect review.failing == checked.filter(cell => plain.fails_target(theme, cell))
  expect review.unmeasured == checked.filter(cell => plain.ratio(theme, cell) is none)
}

test "the look-alikes are the model's, and each is marked on both of its cells" (seed: u64) {
  theme = any_theme(seed)
  review = Review(Painting(theme))
  wanted = plain.look_alikes(theme)
  expect review.twins.map(twins => (twins.first, twins.second)) == wanted
  for cell in plain.cells(theme) {
    expect review.twins_of(cell)
      == plain.cells(theme).filter(other => wanted.has((cell, other)) or wanted.has((other, cell)))
  }
}

test "a cell is marked with the loops and the missing parts that the model finds" (seed: u64) {
  theme = any_theme(seed)
  review = Review(Painting(theme))
  for cell in theme.used_cells() {
    for kind in [false, true] {
      expect review.loops_through(cell).any(found => found.is_of_surfaces == kind)
        == plain.is_in_loop(theme, cell, kind)
    }

    expect Set.of(review.gaps.filter(gap => gap.cell == cell).map(gap => gap.missing))
      == Set.of(plain.missing_parts(theme, cell))
  }
}

test "a color is missing only if the review names a loop or a missing part" (seed: u64) {
  painting = Painting(any_theme(seed))
  review = Review(painting)
  expect (painting.blended.size == part_count * 5)
    == (review.loops.is_empty() and review.gaps.is_empty())
}

// Every offer for the first pair that fails, and Repair all's.
fn repairs_for(painting: Painting) -> List<Repair> {
  goal = Review(painting).failing.first() else return []
  var repairs = search.advise(painting, goal).suggestions
  if search.repair_all(painting) is some(repair) { repairs.push(repair) }
  repairs
}

test "by the model, each repair mends its pair and does no harm" (seed: u64) {
  set_time_limit(120s)
  theme = each(any_theme(seed), any_button(seed), any_vivid(seed))
  for repair in repairs_for(Painting(theme)) {
    // This is the theme as it would be after a reload.
    after = json.decode<Theme>(json.encode(repair.draft.after.theme))
    expect plain.passes(after, repair.goal)
    for cell in plain.cells(theme) {
      expect plain.own(after, cell)?.alpha() == plain.own(theme, cell)?.alpha()
      expect plain.lightness_moved(theme, after, cell) <= 200.0
      if plain.passes(theme, cell) { expect plain.passes(after, cell) }
      expect not plain.breaks_hold(theme, after, cell)
      expect not plain.is_washed_out(theme, after, cell)
    }
  }
}

test "by the model, a repair's preview has all that it affects, mends and makes alike" (seed: u64) {
  set_time_limit(120s)
  before = any_theme(seed)
  used = plain.cells(before).filter(cell => plain.is_in_use(before, cell))
  for repair in repairs_for(Painting(before)) {
    after = repair.draft.after.theme
    expect repair.draft.affected() == used.filter(
      cell => plain.own(before, cell) != plain.own(after, cell)
        or plain.blended(before, cell) != plain.blended(after, cell)
        or (plain.ratio(before, cell) is not none
          and plain.background(before, cell) != plain.background(after, cell))
    )
    expect repair.draft.mended()
      == used.filter(cell => plain.fails_target(before, cell) and plain.passes(after, cell))
    expect repair.draft.new_twins().map(twins => (twins.first, twins.second))
      == plain.look_alikes(after).filter(pair => not plain.look_alikes(before).has(pair))
  }
}

test "Repair all leaves a pair failing only if every offer for it would go too far" (seed: u64) {
  set_time_limit(120s)
  theme = each(any_theme(seed), any_grays(seed), any_vivid(seed))
  repair = search.repair_all(Painting(theme)) else return
  for goal in Review(repair.draft.after).failing {
    for offer in search.advise(repair.draft.after, goal).suggestions {
      further = offer.draft.after.theme
      expect plain.cells(theme).any(
        cell => plain.lightness_moved(theme, further, cell) > 200.0
          or plain.is_washed_out(theme, further, cell)
      )
    }
  }
}

// Each way to leave out some of Repair all's cells, or of its first five.
fn plans_for(offer: Repair) -> List<(List<Address>, Plan)> {
  var choices: List<List<Address>> = [[]]
  for cell in offer.draft.changed_cells() {
    if choices.size < 32 { choices.extend(choices.map(others => others + [cell])) }
  }

  choices.map(left_out => (left_out, plan.without(offer, Set.of(left_out))))
}

test "by the model, what's left of Repair all can be applied just if it mends and does no harm" (
  seed: u64,
) {
  set_time_limit(120s)
  before =
    each(any_theme(seed), any_grays(seed), any_button(seed), any_vivid(seed), any_leaning(seed))
  offer = search.repair_all(Painting(before)) else return
  cells = plain.cells(before)
  used = cells.filter(cell => plain.is_in_use(before, cell))
  for (left_out, found) in plans_for(offer) {
    after = plain.with_formulas(before, offer.draft.after.theme, left_out)
    mends = used.any(cell => plain.fails_target(before, cell) and plain.passes(after, cell))
    expect found.draft().after.theme == after
    expect found.draft().failing() == used.filter(cell => plain.fails_target(after, cell))
    expect match found {
      :ready(_) => mends and not cells.any(cell => plain.is_harmed(before, after, cell))
      :mends_nothing(_) => not mends
      :harmful(_, _) => mends and cells.any(cell => plain.is_harmed(before, after, cell))
    }
  }
}

test "by the model, a change is ruled out only for harm that it would do to the cell it names" (
  seed: u64,
) {
  set_time_limit(120s)
  theme = each(any_theme(seed), any_button(seed), any_vivid(seed))
  painting = Painting(theme)
  goal = Review(painting).failing.first() else return
  for refusal in search.advise(painting, goal).refusals {
    after = changed(theme, [refusal.change])
    expect match refusal.obstacle {
      :locked(cell) => plain.is_locked(theme, cell) and plain.breaks_hold(theme, after, cell)
      :held_by_rest(cell) =>
        not plain.is_locked(theme, cell) and plain.breaks_hold(theme, after, cell)
      :breaks(cell) => plain.passes(theme, cell) and not plain.passes(after, cell)
      :too_far(cell) => plain.lightness_moved(theme, after, cell) > 200.0
      :washes_out(cell) => plain.is_washed_out(theme, after, cell)
      :still_fails(_) => false
    }
  }
}

test "an offer goes no further than it has to, and those at a source come first" (seed: u64) {
  theme = any_theme(seed)
  painting = Painting(theme)
  goal = Review(painting).failing.first() else return
  offers = search.advise(painting, goal).suggestions
  for offer in offers {
    change = offer.draft.changes[0]
    shorter = Change { ..change, shift: change.shift + if change.shift < 0 { 1 } else { -1 } }
    expect not plain.passes(changed(theme, [shorter]), goal)
    expect change.is_at_source() == (change.lever is :source(_))
  }

  order = offers
    .map(offer => offer.draft.changes[0])
    .map(change => (not change.is_at_source(), change.shift.abs()))
  expect order == order.sorted()
}

test "a typed color that could mend a pair is either offered or ruled out, wherever it is" (
  seed: u64,
) {
  set_time_limit(120s)
  theme = any_theme(seed)
  painting = Painting(theme)
  goal = Review(painting).failing.first() else return
  advice = search.advise(painting, goal)
  found = advice.suggestions.map(offer => offer.draft.changes[0])
    + advice.refusals.map(refusal => refusal.change)
  for cell in plain.cells(theme) {
    for position in 0..plain.typed_count(theme, cell) {
      tries = [-200, -50, 50, 200].map(shift => Change { cell, lever: :source(position), shift })
      if tries.any(change => plain.passes(changed(theme, [change]), goal)) {
        expect found.any(change => change.cell == cell and change.lever == :source(position))
      }
    }
  }
}

test "each kind of file reads back as the model's colors, under the names that README.md gives" (
  seed: u64,
) {
  theme = any_theme(seed)
  (format, with_layers) = (each(Format.css, :scss, :json), each(false, true))
  var wanted = List<(Text, Color?)>(), colorless = List<Address>()
  for cell in plain.cells(theme).filter(cell => plain.is_in_use(theme, cell)) {
    (name, own, blended) =
      ("{cell}".replace(".", "--"), plain.own(theme, cell), plain.blended(theme, cell))
    if blended is none {
      colorless.push(cell)
      continue
    }

    wanted.push((name, blended))
    rest = Address { ..cell, state: :rest }
    rest_has_layer = plain.blended(theme, rest) is some(seen) and plain.own(theme, rest) != seen
    if with_layers and (own != blended or rest_has_layer) { wanted.push(("{name}--layer", own)) }
  }

  file = export.write(export.tokens(Painting(theme), with_layers), format)
  expect read_export(file, format).map(((name, value)) => (name, colors.parse(value))) == wanted
  expect export.left_out(Painting(theme)) == colorless
}

test "the generated themes have enough in them for those tests to mean something" {
  paintings = List.filled_by(100, seed => Painting(any_theme(u64(seed))))
  reviews = paintings.map(painting => Review(painting))
  expect reviews.count(review => not review.loops.is_empty()) >= 10
  expect reviews.count(review => review.loops.any(found => found.is_of_surfaces)) >= 5
  expect reviews.count(review => review.loops.any(found => not found.is_of_surfaces)) >= 5
  expect reviews.count(review => not review.gaps.is_empty()) >= 5
  expect reviews.count(review => not review.twins.is_empty()) >= 20
  expect reviews.count(review => not review.unmeasured.is_empty()) >= 20
  expect paintings.count(painting => search.repair_all(painting) is not none) >= 20

  offers = List.filled_by(100, seed => search.repair_all(Painting(any_leaning(u64(seed)))))
  plans = offers.filter_map(offer => offer).flat_map(offer => plans_for(offer))
  expect plans.count(((left_out, found)) => not left_out.is_empty() and found is :ready(_)) >= 20
  expect plans.count(((_, found)) => found is :harmful(_, _)) >= 20
}
