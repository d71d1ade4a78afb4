import ./helpers { at, names, paint }
import ./theme { Surface }

test "each pair in use is passing, failing or unmeasured" {
  review = Review(paint("""
    page  | surface |      | white | #888
    ink   | text    | page | #555
    stray | text    |      | black
    """))
  expect [review.passing, review.failing, review.unmeasured].map(cells => names(cells))
    == ["ink", "ink.hover", "stray"]
  expect review.pair_count() == 3 and review.problem_count() == 2
}

test "states look alike if they're close once they're blended" {
  review = Review(paint("""
    page   | surface |      | white
    button | surface | page | #808080 | #00000080 | #404040 | #424242 | #909090
    """))
  expect review.twins.map(twins => "{twins.first} {twins.second} {twins.difference}")
    == ["button button.hover 3", "button.pressed button.selected 8"]
  expect names(review.twins_of(at("button"))) == "button.hover"
  expect names(review.twins_of(at("button.hover"))) == "button"
}

test "the same color on a different background doesn't look alike, and nor does a blank" {
  review = Review(paint("""
    row   | surface |     | white | #ccc
    label | text    | row | black | black | | black
    """))
  expect review.twins.map(twins => "{twins.first} {twins.second}") == ["label label.selected"]
}

test "states that differ only in what they sit on look alike if those do" {
  var theme = paint("""
    page  | surface |      | white
    tint  | surface |      | #d0d0ff
    shade | surface |      | #d1d1ff
    label | text    | page | black
    """).theme
  theme.parts["label"].hover.surface = Surface { part: "tint" }
  theme.parts["label"].pressed.surface = Surface { part: "shade" }
  expect names(Review(Painting(theme)).twins_of(at("label.hover"))) == "label.pressed"
}

test "both kinds of loop are named, even through a blank cell" {
  review = Review(paint("""
    a | surface |   | lighten(hover, 5%)
    b | surface | c | white
    c | surface | b | a
    """))
  expect review.loops.map(found => ("{found}", found.is_of_surfaces))
    == [("a → a.hover → a", false), ("b → c → b", true)]
}

test "a missing part is reported where it's named" {
  review = Review(paint("a | surface | gone | mix(lost.rest, lost.hover) | rest"))
  expect review.gaps.map(gap => "{gap.cell} {gap.missing}") == ["a lost", "a gone"]
}

test "a theme with no parts has no problems" {
  review = Review(paint(""))
  expect review.pair_count() == 0 and review.problem_count() == 0
}

test "a loop of surfaces is named even if it only goes through blank cells" {
  var theme = paint("a | surface | | white\nb | surface | a | black").theme
  theme.parts["a"].rest.surface = Surface { part: "b", state: :hover }
  expect Review(Painting(theme)).loops.map(found => "{found}") == ["b.hover → a.hover → b.hover"]
}

test "cells that are in a loop of each kind are named in both" {
  review = Review(paint("a | surface | b | b\nb | surface | a | a"))
  expect review.loops_through(at(each("a", "b"))).map(found => ("{found}", found.is_of_surfaces))
    == [("a → b → a", false), ("a → b → a", true)]
}
