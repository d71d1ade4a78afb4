# Theme Color State Grid

A grid of interface parts and their states, whose colors derive from one another. It blends the
translucent layers, checks contrast against your targets, marks states that look alike, and finds
repairs at the source. It's a web page with no server, written in Stet, whose pages are experimental.
It has only been tried in Chromium.

    stet run --watch    # serves it at http://127.0.0.1:8080
    stet test           # runs the tests, for which it needs Node 22.15 or later, and Chromium
    stet prove          # proves the claims
    stet release        # writes the site to site/dist

## Using it

- **Type in a cell:** a CSS color, another cell such as `accent` or `button.hover`, or a formula made
  of `lighten`, `darken`, `mix`, `fade` and `over`. The Help button explains each. The panel beside
  the grid has sliders for the same things, and says what the cell **sits on**.
- **A red number** is a pair that misses its target, and **≈** marks two states that look alike. The
  Problems tab lists them all, and the Targets tab sets the limits.
- **Find a repair** offers small changes of lightness, and shows every affected cell before and
  after. It also says which changes at a source it ruled out, and why. **Lock** a color to keep
  repairs off it.
- **The window above the grid** is drawn in the theme. Point at a control to try its states, and
  click it to find its cell.
- **Export** writes CSS, Sass or JSON. The theme is kept in the browser, and the menu under its name
  saves it as a file, formulas and all.

## The rules, and how each is checked

The proofs are about the files directly in site/src, and cover the calls that return. All that the
page draws and does (site/src/ui) is only tested.

**Contrast is measured on the final blended color over its real background.** It's proved that every
cell's color is what its formula gives, that its blended color is that laid over its surface's
blended color, and that a pair is measured between those two blended colors. Over an opaque color,
each channel of a blend is proved to be the nearest whole number. If the layers underneath never
come to an opaque color, nothing is measured. These are only tested: which surface and target apply
to a cell, the sums for lightening, mixing and fading, and WCAG's formula for the ratio.

**A repair never breaks a pair that passed, or changes a locked color.** This is checked on every
repair, by repainting the whole theme. It's proved that no repair can exist without passing that
check: its pair passes, every pair that passed still does with the same target and surface, and each
locked cell has the same formula, color and blended color. It's also proved that the list of affected
cells is exact for the cells in use, and that a repair is refused if the theme has changed since.
That the search finds a repair, and a small one, is only tested.

**Circular references are named.** It's proved that each loop that's reported is real, and that each
cell in use that's in a loop, of formulas or of surfaces, is in one that's reported.

**Exported colors exactly match the swatches.** It's proved that every cell in use that has a color is
exported, as a hex code that spells its blended color. Naming the colors and laying out the file are
only tested, and a page test compares a downloaded file with all 126 of a sample's swatches.

Also only tested are which cells count as in use, the marks for look-alikes, reading and writing
formulas, saving, and Undo. site/src/model.tests compares the colors, the ratios and the repairs with
a plain model, on generated themes.

## What the brief left open

- The states are fixed: rest, hovered, pressed, selected and disabled.
- A blank cell keeps its part's resting color. It's *in use*, and so shown, checked and exported, if
  it's locked, has a surface of its own, or sits on something that's in use in that state. A blank
  Rest is transparent.
- A formula reads a cell's own color, before blending. Layers are blended in sRGB, and rounded to
  eight bits after each. Lightness and likeness are measured in Oklab.
- A ratio is WCAG 2's, rounded down to hundredths. A disabled cell needs the lower of its usual
  target and the one for disabled cells, which starts at 2.
- Two states of a part look alike if both their colors and their backgrounds are close. A blank cell
  isn't compared, since it's meant to look like Rest.
- A lock holds a cell's blended color too, so it also holds whatever shows through it. It stops
  repairs, and not your own edits.
- A repair moves one color's lightness by 20% at most. Those at a typed color come first, and after
  them come changes to the pair's own derived cells. The search takes the first amount that works in
  each direction, so it can miss one further on. Repair all takes the first offer for each failure
  in turn, so it may move a color more than once.
- A repair may make a pair that already fails worse, or two states alike. The preview says so.
- A loop is accepted and named, and the cells in it or after it have no color. They're left out of
  an export, which lists them.
- Exported names have two hyphens before the state, as in `--button--hover`, so they can't clash
  with a part named `button-hover`. Translucent layers can be added, under names of their own.

## The code

| In site/src | |
|-|-|
| color, hex | Blending, lightening, contrast and hex codes |
| address, formula, notation, dials, completion | Cells' names, and formulas |
| theme, edits, samples, sketch | What the artist writes |
| solve, painting, review | Working out the colors, and what's wrong with them |
| search, repair | Proposing repairs, and checking them |
| export | The files that go out |
| app, ui/ | The page. ui/studio has the theme and its history, and ui/sheet the grid's cursor |

The page uses Stet's look, data_table's grid, panes, code_view, undo, uploads, icons, dialog, toasts,
tabs, menus, tooltips, shortcuts and combobox. It leaves these parts, which might have fitted:

- **extra/sortable** doesn't suit a table, so parts are ordered by their group and then by age.
- **extra/tree_view** needs a tree, but a cell can derive from several, and from itself. The panel has
  links instead.
- **extra/code_view's CodeField** is for text of several lines. A formula is one line, and has a
  combobox's list of names.
- **extra/themed** works out a palette from one color, whereas the mock desktop needs the artist's.
- **palette.contrast** can round a ratio up by a hundredth, which could pass a pair that just fails.
- **shortcuts.Sheet** lists only the page's commands, and the help lists the grid's keys too.
