import ./painting { Painting }
import ./review { Review }
import ./search

test "a sample has hundreds of cells, and a few failures that can all be repaired" {
  painting = Painting(each(dusk, linen))
  review = Review(painting)
  expect painting.blended.size == 210
  expect 1 <= review.failing.size <= 6
  expect review.unmeasured.is_empty() and review.loops.is_empty() and review.gaps.is_empty()

  repair = search.repair_all(painting) else panic("nothing could be repaired")
  expect Review(repair.draft.after).failing.is_empty()
}

test "the theme to start from scratch with has nothing wrong with it" {
  expect Review(Painting(scratch)).problem_count() == 0
}
