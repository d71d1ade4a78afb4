# Theme Color State Grid

A grid of interface parts and their states, whose colors derive from one another. It blends the
translucent layers, checks contrast against your targets, marks states that look alike, and finds
repairs at the source. It's a web page with no server, written in Stet, whose pages are experimental.
It has only been tried in Chromium.

    stet run --watch     # serves it at http://127.0.0.1:8080
    stet test            # runs the tests, for which it needs Node 22.15 or later, and Chromium
    stet test --scripts  # also checks the drawn pixels, for which it needs Python 3.10 or later
    stet prove           # proves the claims
    stet release         # writes the site to site/dist

## Using it

- **Type in a cell:** a CSS color, another cell such as `accent` or `button.hover`, or a formula made
  of `lighten`, `darken`, `mix`, `fade` and `over`. The Help button explains each. The panel beside
  the grid has sliders for the same things, and says what the cell **sits on**. An unfinished formula
  waits in its field while you go to the help or another window, but not if you pick another cell.
- **Enter and Tab** take a valid formula as it reads, wherever the caret is, unless you've moved to a
  name in the list with the arrow keys. In an unfinished one they pick the name that's highlighted, so
  `suc` becomes `success`. A name that's picked replaces the whole word at the caret, and never doubles
  a bracket. A state is part of the word, so with the caret after `del` in `del.hover`, the list
  offers `delete.hover`.
- **An amount** may leave out its percent sign, unless it's above 0 and at most 1. So `fade(ink, 0.5)`
  is refused, since it could mean 50% or 0.5%. That goes for a theme file that's edited by hand too.
  The page always saves the sign.
- **The search** finds parts by name, group or formula. A row that it has found stays until the
  search changes, whatever is typed in it.
- **A row's name** is whole in a window that's 1440 wide or more, where a long one wraps. In a
  narrower one it may be cut, and pointing at it gives it whole.
- **A red number** is a pair that misses its target, and **≈** marks two states that look alike. The
  Problems tab lists them all, and the Targets tab sets the limits.
- **Find a repair** offers small changes of lightness, and shows every affected cell before and
  after. It also says which changes at a source it ruled out, and why. **Lock** a color to keep
  repairs off it.
- **Repair all** lists the cells that it changes, and says how much lighter or darker each one's own
  color ends up in all, to the nearest tenth of a percent. It opens at its top, on a phone too.
- **Untick a change** in Repair all to leave it out. That cell keeps its formula, or stays blank, and
  the others keep the formulas that are listed. The preview follows the ticks, and says how many
  pairs would still fail. All are ticked when the dialog opens, and again if another tab changes the
  theme. **Apply repair** makes just the ticked changes, as one step of Undo. It's disabled, with the
  reason, if they mend no pair, or if without the others they'd break one of a repair's rules below.
- **The window above the grid** is drawn in the theme. Point at a control to try its states, and
  click it to find its cell. As you move through the grid, it points out each cell's piece, in that
  state.
- **Export** writes CSS, Sass or JSON. The theme is kept in the browser, and the menu under its name
  saves it as a file, formulas and all. The browser keeps only one, so the page asks before a sample
  or a file replaces yours.
- **A theme file** with a key that the page doesn't know, at any depth, is refused by Open file and by
  Add variant. The message names the key, and nothing changes. The theme that's kept in the browser
  is still read if it has such a key.

## Variants

- A theme has one to four variants, such as light and dark, with distinct names that follow the rules
  for a part's. The samples, and themes that were saved before there were variants, have one, named
  `default`. Saving and Undo cover them all.
- **The switch** shows one at a time, throughout the page. It gives each one's number of failing
  pairs, adds the number that couldn't be checked if there are any, as in "3 failing, 58 unchecked",
  and marks any that has a loop. A cell's panel has its swatch and ratio in every variant.
- **Shared** are the parts, groups, roles and surfaces, and a formula for each cell. Each variant has
  its own locks and targets.
- **Only in this variant,** in the panel, copies a cell's shared formula as the shown variant's own,
  and turning it off drops that. An own formula may be blank, and the grid marks it either way. An
  edit changes the shown variant's own formula if it has one, and otherwise the shared one. When just
  one variant is left, its own formulas become the shared ones.
- **Renaming a part** reaches every variant's formulas, and the warning before removing one counts
  them all.
- **A new variant** goes last, and is shown. It copies the formulas, locks and targets of the shown
  variant, a sample, or a theme file of one variant. A sample or a file needs the same parts, roles
  and surfaces, in any order, or it's refused, naming a part that differs. The new variant owns each
  formula in its palette rows, and any other that differs from the shared one.
- **Repairs** work on the shown variant, as if it stood alone. With several variants, each cell that
  a repair changes becomes that variant's own, and the preview says so.
- **Export** writes the shown variant as if it stood alone, or all of them in one file, in their
  order. There CSS has a block for each, under `[data-theme="light"]`, and the first is under `:root`
  too. Sass has `$light--button--hover`, and JSON an object for each. A name that any variant
  exports, layers included, is given for every variant. Where its cell has no color, it's `initial`
  in CSS and absent from Sass and JSON, and the dialog lists it with its variant. Pairs that miss
  their targets are counted there for each variant that has any, and so are pairs that couldn't be
  checked. Those don't count as failing, and neither kind stops an export.

## The rules, and how each is checked

The proofs are about the files directly in site/src. They say that an answer is right if there is
one, and not that the code never panics or hangs. All that the page draws and does (site/src/ui) is
only tested.

**Contrast is measured on the final blended color over its real background.**

- *Proved:* Every cell's color is what its formula gives, its blended color is that laid over its
  surface's blended color, and a pair is measured between those two blended colors. Over an opaque
  color, each channel of a blend is the nearest whole number. If the layers underneath never come to
  an opaque color, nothing is measured.
- *Proved:* Each cell in use that has a target is rightly listed as passing, failing or unmeasured.
  "In use" is defined under "What the brief left open". Any other cell has the same colors and
  background as its Rest, so if it fails, its Rest is listed as failing.
- *Only tested:* Which formula, surface and target apply to a cell, the colors that lightening,
  mixing and blending over glass give, WCAG's formula for the ratio, and its comparison with the
  target. The claims use those same functions, so the model below is what checks them.

**A repair never breaks a pair that passed, changes a locked color, or washes out any color.**

- *Checked on every repair,* by repainting the whole theme.
- *Proved:* Every repair has passed that check, and can't be applied if the theme has changed since.
  After it:
  - The pair that it's for passes. So does every pair that passed before, with the same target and
    surface.
  - Each locked cell has the same formula, color and blended color. A blank state of a locked Rest
    stays blank, and keeps both colors too.
  - No cell's own color has moved in lightness by more than 20%, or been washed out as defined below,
    however many of the repair's changes reach it.
- *Proved:* The list of affected cells has just those in use whose colors or contrast change, and
  the list of mended ones just those that failed and now pass. If a cell that isn't in use changes,
  its Rest is listed.
- *Only tested:* Reading a cell's lock, and measuring a color's lightness and chroma. That the check
  asks no more than these rules do, and names the right reason and cell. That Repair all's steps
  don't add up to a broken pair or lock, which would make it panic. That the search finds a repair,
  and goes no further than it has to. It can miss one, so a safe repair may exist when none is found.

**A repair changes only lightness.** A color that's mixed from a changed one may shift in hue too.

- *Proved:* A repair's theme is the old one with the listed changes made, and every other cell and
  setting as it was. A change can only put one typed color through `lighten`, put a whole formula
  through it, or alter the amount of a `lighten` that's already outermost. No cell's own opacity
  changes, and no cell gains or loses its own color. A change's type holds it to 20%.
- *Only tested:* That `lighten` moves the lightness by that much and keeps the hue, and keeps the
  colorfulness unless a screen has no room for it. That's measured to within a few thousandths in
  Oklab, and not near black. Which of a formula's typed colors is moved is only tested too.

**A change that's left out of Repair all isn't made, and what's applied is what was previewed.**

- *Checked on every tick,* since one change may be making up for another. Those that are still ticked
  have to pass the same check as any repair.
- *Proved:* A cell that's left out keeps its formula, or stays blank, and every other cell has the
  formula that Repair all offered. That's about formulas, so a cell that's left out still changes
  color if it derives from a ticked one.
- *Proved:* With everything ticked, it's the repair that was offered. Otherwise it can be applied if,
  and only if, it mends a pair in use and passes the check.
- *Proved:* The preview is given the colors that would be applied, and the list of pairs in use that
  would then fail. With several variants, only the changed cells become the variant's own.
- *Only tested:* That the dialog passes on the ticks, draws and applies what it gets back, and ticks
  everything again when it should. Which harm and which cell a refusal names.

**Circular references are named.**

- *Proved:* Each loop that's reported is real, and its cells have no blended color. A cell in use
  that's in a loop of formulas is in one of those that's reported, and likewise for surfaces.
- *Only tested:* That a color is never missing without a loop or a missing part being reported.

**Exported colors exactly match the swatches.**

- *Proved:* Each cell in use that has a blended color is exported once, as a hex code that spells
  it. Nothing else is, apart from layers that were asked for, which spell their cells' own colors.
  The other cells in use are listed as left out.
- *Proved:* If a part's Rest has a layer, so has each of its states that's exported.
- *Only tested:* Which other cells get a layer, naming the colors, laying out the files, and drawing
  the swatches. site/test/drawn_colors.py opens the built page in Chromium, and compares the pixels of
  every swatch with all three downloaded files, for both samples and a theme of glass. It also works
  out each ratio from the pixels, and looks again in high-contrast mode. An opaque swatch has to match
  exactly, and a translucent one to within 1 in 255 on its checkerboard.

**Each variant is what it would be as a theme by itself.**

- *Proved:* A variant is handed to the rules above as a plain theme. In it, each cell has the
  variant's own formula or else the shared one, the shared role and surface, and the variant's lock
  and targets. A new variant has the same cells, roles and targets as its source, as has the one
  variant of an older theme. Adding or removing a variant changes none of those in any other.
- *Proved:* There are always one to four, with distinct names, and a lone one has no formulas of its
  own. Given a valid name and a source, a new one is refused if, and only if, it's a fifth, its name
  is taken, or its parts, roles or surfaces differ.
- *Only tested:* Which formulas a new variant owns, which part a refusal names, and renaming or
  removing a part in every variant.

**A repair, or a change to a variant's own formula, lock or target, never alters another variant.**

- *Proved:* With several variants, each of those leaves all that's shared, and every other variant,
  just as it was. So does turning "Only in this variant" on or off. After a repair, the variant has
  the cells, roles and targets of the theme that was checked.
- *Only tested:* That setting a lock or a target takes effect, and that the page makes each change in
  the variant that it's showing.

**In an export of all the variants, no color shows through from another.**

- *Proved:* A name that any variant exports by itself has an entry for every variant. The entry is a
  hex code that spells that variant's own swatch or layer, or is empty if that swatch has no color.
- *Proved:* If the file has a layer for a part's Rest, it has one for each of that part's states
  that's in it, even where the Rest's layer and the state come from different variants.
- *Only tested:* That there are no other entries, the list of cells with no color, and laying out the
  files. That includes writing an empty entry as `initial` in CSS, which is what keeps another
  variant's color out. site/test/drawn_colors.py has Chromium apply the CSS of three variants, and
  compares what each then gets with the pixels of its swatches.

**Enter and Tab never change what a valid formula says, unless a name was chosen from the list.**

- *Only tested,* in the panel and the grid, with the caret at each place in two formulas.

**A file that opens has lost none of its keys on the way in.**

- *Only tested,* by misspelling each key in turn in generated files, with variants and from before
  there were any. Each key is also left out, to see that no more is refused than has to be.

Also only tested are the marks for look-alikes, the counts on the switch and in Export, that names
are drawn whole, reading and writing formulas, renaming, saving and Undo.

site/src/model.tests compares the colors, ratios, look-alikes, loops, repairs and exports with a
plain model (plain.tests), on generated themes of five parts with their own targets. Its repairs
are also tried on themes of locked labels, and of vivid colors. It leaves out Repair all's first five
cells in every way, also on themes where one change needs another. The model has its own sums for all
but `lighten`. site/src/family_model.tests makes random edits to up to four variants, and compares
them and their export with a model that keeps a whole theme for each.

## What the brief left open

- The states are fixed: rest, hovered, pressed, selected and disabled.
- A blank cell keeps its part's resting color. It's *in use*, and so shown, checked and exported, if
  it's locked, has a surface of its own, or sits on something that's in use in that state, at any
  depth. A surface that's held in one state doesn't count, since Rest sits on that too. Rest and any
  cell with a formula are always in use. A blank Rest is transparent.
- A formula reads a cell's own color, before blending. Layers are blended in sRGB, and rounded to
  eight bits after each. Lightness and likeness are measured in Oklab.
- A vivid color that's lightened or darkened gives up the colorfulness that a screen has no room for.
- The swatches and the mock desktop keep the artist's colors in a system's high-contrast mode.
- A ratio is WCAG 2's, rounded down to hundredths. A disabled cell needs the lower of its usual
  target and the one for disabled cells, which starts at 2.
- Two states of a part look alike if both their colors and their backgrounds are close. The fainter
  two translucent colors are, the closer they count. A blank cell is meant to look like Rest, so it's
  only compared if it has a surface of its own.
- A lock holds a cell's blended color too, so it also holds whatever shows through it. It stops
  repairs, and not your own edits.
- A lock on Rest also holds each state of its row that has no formula, even one with a surface of
  its own. A repair leaves that state blank, and keeps its color both alone and blended. A state with
  a formula is held only by its own lock. Being held doesn't put a cell in use, and isn't saved.
- A repair never washes out a color. That's when any cell's own color would lose both more than half
  of its colorfulness and more than 0.05 of it, measured as chroma in Oklab. For Repair all, it's the
  total that counts.
- A repair may make a failing pair worse, or two states alike, and its preview then says so.
- A repair moves no cell's lightness by more than 20%, and Repair all counts as one repair. Those at
  a typed color come first, and after them come changes to the pair's own derived cells. The search
  takes the first amount that works in each direction, so it can miss one further on. It changes the
  amount of an outermost `lighten`, so it can't move a cell that's been taken far past white or black.
- Repair all takes each failure in turn, with the first change that keeps the total within the
  limits on lightness and colorfulness, and goes round again until it can mend no more.
- Ticked changes that would do harm without the others are still previewed, but can't be applied. A
  pair that they'd break is listed first, as "Would fail", and counts among those that would still
  fail. No tick is ever changed for you to avoid that.
- A cell has one checkbox, however many of Repair all's steps changed it. If it's left out, its new
  formula is struck through, and its color may still follow a ticked cell that it derives from.
- Any change from another tab ticks everything again, even one to a variant that isn't shown.
- Pop-up messages are hidden while a dialog is open, so that they never cover its buttons. One that
  fades by itself may be gone when the dialog closes, but the notice of a failed save comes back.
- A loop is accepted and named, and the cells in it or after it have no color. They're left out of
  an export, which lists them.
- Exported names have two hyphens before the state, as in `--button--hover`, so they can't clash
  with a part named `button-hover`. Layers can be added, under names of their own. A cell gets one if
  its own color differs from its swatch's. So does each exported state of a part whose Rest has one,
  even if it's opaque, since a state that's left out is the same as Rest.
- Which variant is shown belongs to the tab, and isn't saved or undone, so a reload or an opened file
  shows the first. Undo may take back a change to a variant that isn't shown. If the shown one goes,
  whichever is then in its place is shown, or else the last.
- An unfinished formula is dropped when another variant is shown.
- A palette row is one whose kind is "Palette color". A new variant doesn't own its blank cells,
  unless the shared ones have formulas. A source's groups don't matter, but each cell's surface has
  to be chosen in the same way as in your theme.
- The warning before removing a part also counts a shared formula that no variant is using, since
  turning off "Only in this variant" would bring it back.
- With several variants, the file of the shown one has its name, as in dusk-light.css. In the file of
  them all, a cell whose swatch has no color has no layer either.
- If a theme file has several unknown keys, just one is named. A file of variants that has lost its
  `stet_version` is taken for an older one, so the key that's named is `variants`. Stet's reader
  allows `"stet_version": 1` inside a part too, where it holds nothing and isn't kept.
- A theme file that's edited by hand is refused if it breaks a rule of variants, gives a lone one
  formulas of its own, or has a lock or an own formula for a missing part, or a lock outside its
  variants. A page from before there were variants can't read what this one saves.

## The code

| In site/src | |
|-|-|
| color, hex | Blending, lightening, contrast and hex codes |
| address, formula, notation, dials, completion | Cells' names, and formulas |
| theme, edits, samples, sketch | What the artist writes, for one variant |
| family, variant | A theme with all its variants, which is what's saved |
| solve, painting, review | Working out the colors, and what's wrong with them |
| change, search, repair | What a repair may do, proposing one, and checking it |
| plan | What's left of a repair when changes are left out |
| usage, opacity | Proofs about the cells in use, and about a repair's opacities. None of it runs |
| export, joint_export | The files that go out |
| app, ui/ | The page. ui/studio has the theme, its history and the shown variant, and ui/sheet the grid's cursor |

The page uses Stet's look, data_table's grid, panes, code_view, undo, uploads, icons, dialog, toasts,
tabs, menus, tooltips, shortcuts and combobox. It leaves these parts, which might have fitted:

- **extra/sortable** doesn't suit a table, so parts are ordered by their group and then by age.
- **extra/tree_view** needs a tree, but a cell can derive from several, and from itself. The panel has
  links instead.
- **extra/code_view's CodeField** is for text of several lines. A formula is one line, and has a
  combobox's list of names.
- **extra/themed** works out a palette from one color, whereas the mock desktop needs the artist's.
- **palette.contrast** can round a ratio up by a hundredth, which could pass a pair that just fails.
- **widgets/tabs** controls one panel, whereas the switch of variants changes the whole page, so that's
  the look's segmented buttons.
- **shortcuts.Sheet** lists only the page's commands, and the help lists the grid's keys too.
