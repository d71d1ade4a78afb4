# Theme Color State Grid

This page is for an artist who is coloring a desktop theme, which has hundreds of colors once every
hovered, pressed, selected and disabled state is counted. She types a color into each cell of a grid,
or derives it from other cells, and says what it sits on. The page blends the translucent layers,
checks the contrast against her targets, and marks states that look alike. For a pair that fails, it
looks for a small repair in the color that the pair comes from. It exports CSS, Sass or JSON.

It's a web page with no server, written in Stet, whose pages are experimental. It has only been tried
in Chromium.

## Find a failing pair, repair it and export

Run this in the project's folder, for which you need Stet and Node 22.15 or later. Then open
http://127.0.0.1:8080.

    stet run --watch

1. On a first visit, the page opens on the sample theme Dusk, at the cell `primary-text.hover`. That's
   the main button's label while it's hovered. The panel beside the grid says that it's 4.03 : 1, and
   misses its target of 4.50.
2. Press **Find a repair**. The first offer is "Darken accent by 2.6%", with "At the source · affects
   33 cells · mends 1". The preview shows each of those cells before and after.
3. Press **Apply repair**. The pair is now 4.52 : 1, and the top bar says that 67 of 71 pairs pass.
4. Press **Export**, and then **Download**. Among the lines of dusk.css are these:

       --primary--hover: #6d60f5;
       --accent: #6353e7;

The **Problems** tab lists the other failures, and **Repair all** mends as many as it can at once. To
begin a theme of your own, open the menu under the theme's name, and start over from Scratch.

## What's proved, and what's only tested

The page makes four main promises, and the heart of each is proved for every theme.

- [Contrast](#contrast) is measured on the final blended color over its real background.
- A [repair](#repairs) never breaks a pair that passed, changes a locked color or washes out a color.
  That's checked on every repair, and it's proved that none can be applied without passing.
- [Circular references](#loops) are named.
- [Exported colors](#exports) exactly match the swatches.

The sections below give all the page's rules, by subject. **A rule is proved only if it's in a list
headed "Proved". Every other rule is only tested,** and so is all that the page draws and does in
site/src/ui. The proofs say that an answer is right if there is one, and not that the code never
panics or hangs. Some things that are wrong are listed under [Known faults](#known-faults).

## Cells and formulas

Each row of the grid is a *part*, and each column is a state. The states are fixed: rest, hovered,
pressed, selected and disabled.

- A cell holds a CSS color, another cell such as `accent` or `button.hover`, or a formula made of
  `lighten`, `darken`, `mix`, `fade` and `over`. The Help button explains each. The panel has sliders
  for the same things, and says which *surface* the cell sits on.
- A cell's *own color* is what its formula gives, before any blending, and that's what another formula
  reads. Its *blended color* is what its swatch shows.
- A blank cell keeps its part's resting color, and a blank Rest is transparent.
- A cell is shown, checked and exported if it's *in use*. Rest and any cell with a formula always
  are. A blank cell is in use if it's locked, has a surface of its own, or sits on something that's in
  use in that state, at any depth. A surface that's held in one state doesn't count, since Rest sits
  on that too.
- An amount may leave out its percent sign, unless it's above 0 and at most 1. So `fade(ink, 0.5)` is
  refused, since it could mean 50% or 0.5%. That goes for a theme file that's edited by hand too. The
  page always saves the sign.
- `lighten` and `darken` move a color's lightness in Oklab by their amount, and keep its hue. They
  keep its colorfulness too, apart from what a screen has no room for. The tests measure that to
  within a few thousandths, and not near black.

### Typing a formula

- Enter and Tab take a valid formula as it reads, wherever the caret is, unless you've moved to a
  name in the list with the arrow keys. That's tested in the panel and the grid, with the caret at
  each place in two formulas. In an unfinished formula they pick the name that's highlighted, so `suc`
  becomes `success`.
- A name that's picked replaces the whole word at the caret, and never doubles a bracket. A state is
  part of the word, so with the caret after `del` in `del.hover`, the list offers `delete.hover`.
- An unfinished formula waits in its field while you go to the help or another window. It's dropped
  if you pick another cell, or show another variant.

## Contrast

A *pair* is a cell of text, an icon or an edge, together with its background. A red number marks one
that misses its target, and **≈** marks two states that look alike. The Problems tab lists them all,
and the Targets tab sets the limits.

- Colors are blended in sRGB, and rounded to eight bits after each blend.
- A ratio is WCAG 2's, rounded down to hundredths. A disabled cell needs the lower of its usual
  target and the one for disabled cells, which starts at 2.
- Two states of a part look alike if both their colors and their backgrounds are close in Oklab. The
  fainter two translucent colors are, the closer they count. A blank cell is meant to look like Rest,
  so it's only compared if it has a surface of its own.

**Proved:**

- Every cell's own color follows from its formula, its blended color is that laid over its surface's
  blended color, and a pair is measured between those two blended colors. Over an opaque color, each
  channel of a blend is the nearest whole number.
- If what's underneath never comes to an opaque color, nothing is measured.
- Each cell in use that has a target is rightly listed as passing, failing or unmeasured. Any other
  cell has the same colors and background as its Rest, so if it fails, its Rest is listed as failing.

Those claims use the page's own functions for which formula, surface and target apply to a cell, for
the colors that lightening, mixing and blending over glass give, and for WCAG's ratio and its
comparison with the target. So those are only tested.

## Loops

A loop of formulas or of surfaces is accepted and named. The cells after it have no color. A color is
never missing without a loop or a missing part being reported.

**Proved:**

- Each loop that's reported is real, and its cells have no blended color.
- A cell in use that's in a loop of formulas is in one of those that's reported, and likewise for
  surfaces.

## Repairs

**Find a repair** offers small changes of lightness, and shows every affected cell before and after.
It also says which changes at a source it ruled out, and why.

- Changes to a typed color come first, and after them come changes to the pair's own derived cells.
- The search takes the first amount that works in each direction, so it can miss one further on. It
  changes the amount of an outermost `lighten`, so it can't move a cell that's been taken far past
  white or black. A safe repair may therefore exist when none is found.
- A repair may make a failing pair worse, or two states alike, and its preview then says so. A color
  that's mixed from a changed one may shift in hue.
- **Lock** a color to keep repairs off it. A lock doesn't stop your own edits. It holds the cell's
  blended color too, so it also holds whatever shows through it.
- A lock on Rest also *holds* each state of its row that has no formula, even one with a surface of
  its own. A state with a formula is held only by its own lock. Being held doesn't put a cell in use,
  and isn't saved.
- A color is *washed out* if it loses both more than half of its colorfulness and more than 0.05 of
  it, measured as chroma in Oklab.

Every repair is checked by repainting the whole theme.

**Proved:**

- Every repair has passed that check, and can't be applied if the theme has changed since. After it:
  - The pair that it's for passes. So does every pair that passed before, with the same target and
    surface.
  - Each locked cell has the same formula, own color and blended color. Each held state is still
    blank, and has the same two colors.
  - No cell's own color has moved in lightness by more than 20%, or been washed out, however many of
    the repair's changes reach it.
- A repair changes only lightness. Its theme is the old one with the listed changes made, and every
  other cell and setting as it was. A change can only put one typed color through `lighten`, put a
  whole formula through it, or alter the amount of a `lighten` that's already outermost, and its type
  holds it to 20%. No cell's own opacity changes, and no cell gains or loses its own color.
- The list of affected cells has just those in use whose colors or contrast change, and the list of
  mended ones just those that failed and now pass. If a cell that isn't in use changes, its Rest is
  listed.

Reading a cell's lock, measuring a color's lightness and chroma, and which of a formula's typed
colors is moved are only tested. So is that the check asks no more than these rules do and names the
right reason and cell, and that the search finds a repair and goes no further than it has to.

### Repair all

- It takes each failure in turn, with the first change that keeps the total within the limits on
  lightness and colorfulness, and goes round again until it can mend no more.
- It counts as one repair, so the rules above apply to its total. If its steps added up to a broken
  pair or lock, it would panic, and it's only tested that they don't.
- It lists the cells that it changes, and says how much lighter or darker each one's own color ends
  up in all, to the nearest tenth of a percent. It opens at its top, on a phone too.

### Leaving a change out

Untick a cell in Repair all to leave its change out. One change may be making up for another, so
those that are still ticked are checked again on every tick.

- A cell has one checkbox, however many steps changed it. If it's left out, its new formula is struck
  through.
- All are ticked when the dialog opens, and again after any change from another tab, even one to a
  variant that isn't shown.
- The preview follows the ticks, and says how many pairs would still fail. **Apply repair** makes just
  the ticked changes, as one step of Undo. If they can't be applied, it's disabled, with the reason.
- Ticked changes that would do harm without the others are still previewed. A pair that they'd break
  is listed first, as "Would fail", and counts among those that would still fail. No tick is ever
  changed for you to avoid that.

**Proved:**

- A cell that's left out keeps its formula, or stays blank, and every other cell has the formula that
  Repair all offered. That's about formulas, so a cell that's left out still changes color if it
  derives from a ticked one.
- With everything ticked, it's the repair that was offered. Otherwise it can be applied if, and only
  if, it mends a pair in use and passes the same check as any repair.
- The preview is given the colors that would be applied, and the list of pairs in use that would then
  fail.

It's only tested that the dialog passes on the ticks, and draws and applies what it gets back, and
which harm and which cell a refusal names.

## Variants

A theme can have variants, such as light and dark, whose names follow the rules for a part's. They
share the parts, groups, roles and surfaces, and a formula for each cell. Each has its own locks and
targets, and may have formulas of its own. The samples, and themes that were saved before there were
variants, have one, named `default`. Saving and Undo cover them all.

- **The switch** shows one at a time, throughout the page. It gives each one's number of failing
  pairs, adds the number that couldn't be checked if there are any, as in "3 failing, 58 unchecked",
  and marks any that has a loop. A cell's panel has its swatch and ratio in every variant.
- Which variant is shown belongs to the tab, and isn't saved or undone, so a reload or an opened file
  shows the first. Undo may take back a change to a variant that isn't shown. If the shown one goes,
  whichever is then in its place is shown, or else the last.
- **Only in this variant,** in the panel, copies a cell's shared formula as the shown variant's own,
  and turning it off drops that. An own formula may be blank, and the grid marks it either way. An
  edit changes the shown variant's own formula if it has one, and otherwise the shared one. When just
  one variant is left, its own formulas become the shared ones.
- Repairs work on the shown variant, as if it stood alone. With several variants, the preview says
  which cells will become its own.
- Renaming a part reaches every variant's formulas, and the warning before removing one counts them
  all. That includes a shared formula that no variant is using, since turning off "Only in this
  variant" would bring it back.
- **A new variant** goes last, and is shown. Its source is the shown variant, a sample, or a theme
  file of one variant. The source's order and groups don't matter, but each cell's surface has to be
  chosen in the same way as in your theme. A refusal names a part that differs.
- A new variant owns each formula in its palette rows, which are those whose kind is "Palette color",
  and any other that differs from the shared one. So it doesn't own a palette row's blank cells,
  unless the shared ones have formulas.

**Proved:**

- There are always one to four variants, with distinct names, and a lone one has no formulas of its
  own. Given a valid name and a source, a new one is refused if, and only if, it's a fifth, its name
  is taken, or its parts, roles or surfaces differ.
- Each variant is what it would be as a theme by itself, and is handed to the rules above as one. In
  it, each cell has the variant's own formula or else the shared one, the shared role and surface,
  and the variant's lock and targets.
- A new variant has the same formulas, surfaces, locks, roles and targets as its source, as has the
  one variant of an older theme. Adding or removing a variant changes none of those in any other.
- With several variants, a repair, or a change to a variant's own formula, lock or target, leaves all
  that's shared, and every other variant, just as it was. So does turning "Only in this variant" on or
  off.
- After a repair, the variant has the cells, roles and targets of the theme that was checked. With
  several variants, each cell that the repair changes becomes that variant's own, and no other does.

It's only tested that setting a lock or a target takes effect, and that the page makes each change in
the variant that it's showing.

## Exports

**Export** writes the shown variant as if it stood alone, or all the variants in one file.

- A name has two hyphens before the state, as in `--button--hover`, so it can't clash with a part
  named `button-hover`.
- With several variants, the file of the shown one has its name, as in dusk-light.css.
- The dialog counts the pairs that miss their targets, and those that couldn't be checked, for each
  variant that has any. Unchecked pairs don't count as failing, and neither kind stops an export.

**Proved:**

- In one variant's file, each cell in use that has a blended color is exported once, as a hex code
  that spells it. Nothing else is, apart from layers that were asked for. The cells in use that have
  no color are listed as left out.

Naming the colors, laying out the files and drawing the swatches are only tested.

### All the variants in one file

- The variants are in their order. CSS has a block for each, under `[data-theme="light"]`, and the
  first is under `:root` too. Sass has `$light--button--hover`, and JSON has an object for each.
- An empty entry is `initial` in CSS, which is what keeps another variant's color from showing
  through. It's absent from Sass and JSON, and the dialog lists its cell with its variant.

**Proved:**

- A name that any variant exports by itself, layers included, has an entry for every variant. The
  entry is a hex code that spells that variant's own swatch or layer. Both are empty if that swatch
  has no color.

It's only tested that there are no other entries.

### Layers

A *layer* is a cell's own color, exported under a name of its own, as in `--button--layer`. They're
added if you ask for them. A cell gets one if its own color differs from its swatch's, or if its Rest
has one.

**Proved:**

- Each layer spells its cell's own color.
- If a file has a layer for a part's Rest, it has one for each of that part's states that's in it,
  even an opaque one, since a state that's left out is taken to be the same as Rest. That holds even
  where the Rest's layer and the state come from different variants.

## Saving, and theme files

The theme is kept in the browser, and the menu under its name saves it as a file, formulas and all.
The browser keeps only one theme, so the page asks before a sample or a file replaces yours. A page
from before there were variants can't read what this one saves.

- A file that opens has lost none of its keys on the way in. Open file and Add variant both refuse
  one with a key that the page doesn't know, at any depth. The message names the key, or just one if
  there are several, and nothing changes. The theme that's kept in the browser is still read if it
  has such a key.
- A file of variants that has lost its `stet_version` is taken for an older one, so the key that's
  named is `variants`. Stet's reader allows `"stet_version": 1` inside a part too, where it holds
  nothing and isn't kept.
- A file that's edited by hand is refused if it breaks a rule of variants, gives a lone one formulas
  of its own, or has a lock or an own formula for a missing part, or a lock outside its variants.

## The rest of the page

- The window above the grid is drawn in the theme. Point at a control to try its states, and click it
  to find its cell. As you move through the grid, it points out each cell's piece, in that state.
- That window and the swatches keep the artist's colors in a system's high-contrast mode.
- The search finds parts by name, group or formula. A row that it has found stays until the search
  changes, whatever is typed in it.
- A row's name is whole in a window that's 1440 wide or more, where a long one wraps. In a narrower
  one it may be cut, and pointing at it gives it whole.
- Pop-up messages are hidden while a dialog is open, so that they never cover its buttons. One that
  fades by itself may be gone when the dialog closes, but the notice of a failed save comes back.

## Known faults

Reviews found these, and they haven't been fixed.

- A part that's removed and added again sits on itself, and so has no color, if the cursor is on a
  part that sat on it.
- Opening a theme file does nothing if it differs from the open theme only in the order of its parts.
- If another tab removes a part while Edit part is open on it, and then undoes that, the dialog opens
  again by itself.
- Saving Edit part takes back a change that another tab has made to that part's kind or group since
  the dialog opened.
- A theme file has to name a part as `red.rest`, since a bare `red` is read there as the CSS color
  without a warning, and a bare `accent` is refused with just "isn't valid".
- If the saved theme can't be read, the page shows Dusk and a warning, but the first edit replaces
  that theme without asking, and the page has no way to get it back.
- The Lightness slider stops at 50% though a formula doesn't, so one press of Left takes
  `lighten(base, 70%)` to 49.5%.
- The search doesn't try the surface under a pair if that cell is blank, so it can say that no safe
  repair was found where typing `rest` there would let it find one.
- Where the search misses a repair, as it does past white or black, the page's advice is still to
  unlock a color, change an opacity or lower the target.
- Repair all holds the page while it searches, which took 12 seconds for 311 failing pairs on a
  palette whose 21 shades each derive from the last.

## Working on the code

    stet test            # runs the tests, for which it needs Chromium too
    stet test --scripts  # also checks the drawn pixels, for which it needs Python 3.10 or later
    stet prove           # proves the claims
    stet release         # writes the site to site/dist

| In site/src | |
|-|-|
| color, hex | Blending, lightening, contrast and hex codes |
| address, formula, notation, dials, completion | Cells' names, and formulas |
| theme, edits | What the artist writes, for one variant |
| samples, sketch | The themes to start from, and a short way to write one |
| family, variant | A theme with all its variants, which is what's saved |
| family/ | Its edits to cells, rows and variants, and applying a repair |
| theme_file | Writing and reading a theme's file |
| mistake | The sentence that says why something was refused |
| solve, painting, review | Working out the colors, and what's wrong with them |
| change, search | What a repair may do, and proposing one |
| draft, repair | What some changes would do, and the check that makes them a repair |
| plan | What's left of a repair when changes are left out |
| usage, opacity | Proofs about the cells in use, and about a repair's opacities. None of it runs |
| export, joint_export | The exported colors and their lines, and the file of all the variants |
| app, ui/ | The page. ui/studio has the theme, its history and the shown variant, and ui/sheet the grid's cursor |

Most tests are beside the file that they test, and Repair all's are in ui/repair_all.tests. They share
helpers.tests, generated.tests and, for the page, ui/driving.tests. These check more widely:

- model.tests compares the colors, ratios, look-alikes, loops, repairs and exports with a plain model
  (plain.tests), on generated themes of five parts with their own targets. Its repairs are also tried
  on themes of locked labels, and of vivid colors. It leaves out Repair all's first five cells in
  every way, also on themes where one change needs another. The model has its own sums for all but
  `lighten`.
- family_model.tests makes random edits to up to four variants, and compares them and their export
  with a model that keeps a whole theme for each.
- theme_file.tests misspells each key in turn in generated files, with variants and from before there
  were any. It also leaves each key out, to see that no more is refused than has to be.
- site/test/drawn_colors.py opens the built page in Chromium, and compares the pixels of every swatch
  with all three downloaded files, for both samples and a theme of glass. An opaque swatch has to
  match exactly, and a translucent one to within 1 in 255 on its checkerboard. It works out each ratio
  from the pixels, and looks again in high-contrast mode. It also has Chromium apply the CSS of three
  variants, and compares what each then gets with the pixels of its swatches.

The page uses Stet's look, data_table's grid, panes, code_view, undo, uploads, icons, dialog, toasts,
tabs, menus, tooltips, shortcuts and combobox. It leaves these parts, which might have fitted:

- **extra/sortable** doesn't suit a table, so parts are ordered by their group and then by age.
- **extra/tree_view** needs a tree, but a cell can derive from several, and from itself. The panel has
  links instead.
- **extra/code_view's CodeField** is for text of several lines. A formula is one line, and has a
  combobox's list of names.
- **extra/themed** works out a palette from one color, whereas the mock desktop needs the artist's.
- **palette.contrast** can round a ratio up by a hundredth, which could pass a pair that just fails.
- **widgets/tabs** controls one panel, whereas the switch of variants changes the whole page, so that's
  the look's segmented buttons.
- **shortcuts.Sheet** lists only the page's commands, and the help lists the grid's keys too.
