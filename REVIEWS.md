# Reviews

## 2027-01-09, at ad88b18

Two small bugs were found. Neither gives a wrong color or ratio, or an unsafe repair.

### Bugs

1. **Opening a theme file does nothing if it differs only in the order of its parts.** Save the
   theme, move a part within its group by editing the file, and open that. The smallest case is to
   open this, and then the same with `b` before `a`:

       {"name": "T", "parts": {
         "a": {"group": "other", "role": "surface", "rest": {"formula": "#111111"}},
         "b": {"group": "other", "role": "surface", "rest": {"formula": "#222222"}}}}

   - *Right:* the page asks to replace the theme, and then lists b before a. It does list them so if
     the same file is opened after Scratch. README.md allows for files that are edited by hand, and
     the page has no other way to move a row within its group.
   - *Seen:* there's no question and no message, and the rows are still a, b. Dusk with all its parts
     reversed is ignored in the same way.

2. **Edit part opens again by itself.** Open the page in two tabs, and add a part named `tooltip`. In
   the first, press Edit part on it. In the second, remove that part, and the first tab's dialog goes.
   In the first, click the cell `button`. In the second, press Undo.
   - *Right:* the part comes back and no dialog opens, since nobody asked for one.
   - *Seen:* the first tab opens "Edit tooltip", with the focus in its Name field, while the cursor
     is on `button`.

### For the owner to decide

- **A misspelled key in a theme file is dropped without a word.** With `"lock"` for `"locks"` and
  `"hovered"` for `"hover"`, Dusk opens with the usual message, but with none of its three locks and
  with primary.hover blank. Repairs are then free to change those colors. Likewise, a file of two
  variants that has lost its `stet_version` line opens with just one. Should these be refused?
- **"No safe change of lightness up to 20% was found" can be said when a small one exists.** README.md
  says that the search can miss one, but the page's advice is to unlock a color or lower the target.
  - `brand` is a locked #808080, and `button` is `brand`. `label` is black text on `button`, and its
    Selected is a locked white, which fails at 3.94. Nothing is offered while button.selected is
    blank. Type `rest` there, which changes no color, and `darken(rest, 3.3%)` is offered.
  - An icon on a locked white is `lighten(ink, 40%)`, `ink` is a locked #eeeeee, and the target is
    1.3. Nothing is offered, though darkening the icon by 9% passes. This is the gap past white that
    README.md names, and it took a target that low to show it.
- **Export and the switch leave out pairs that couldn't be checked.** Copy Dusk as a second variant,
  and make its wallpaper `transparent`. Only 10 of its 71 pairs pass, since 58 can't be measured. The
  switch and Export say that it has 3 failing and the original 5, so it reads as the better one.
- **Saving Edit part takes back another tab's change to that part.** Open it on `caption`, make that
  Large text in another tab, and save the first. It's Text again, as the first form still showed.

### What was tried

All of it was in Chromium, on the built page.

- 800 random themes, with glass, locks and states that have surfaces of their own. A separate script
  worked out each blend and ratio from the downloaded JSON, and compared it with the grid. On 458 of
  them a repair was applied, 143 with changes left out. None broke a pair, changed a locked color or
  an opacity, moved a color by more than 20%, or differed from its preview.
- 4,050 random clicks and keys, in 45 runs. Nothing panicked, and Undo and Redo restored each run's
  first and last themes.
- Parts of the ticket's cases 1, 3 and 7, and Repair all and Export at 390 by 800 with four variants.
- CSS's notations against the browser's own reading, odd amounts, and parts named `red`, `mix`,
  `transparent` and `constructor`. `color-mix(…)` and `calc(…)` are refused, with a message.
- Copying, pasting and deleting blocks, with blanks, across headings and under a search. Unfinished
  formulas while switching variants or undoing. Two tabs, a frozen tab, and Back after another tab's
  edit. Files that are empty, cut short or of a later version, and a theme with no parts.
- Repair all on themes of up to 985 cells and 342 failing pairs, which took 2.4 s at most.

## 2027-01-09, a second review, at a988bdd

This one looked where the first didn't, and found three bugs, all in editing. The first can give a
cell a formula that wasn't typed. None gives a wrong ratio or export, or an unsafe repair. The code
hasn't changed since the first review, so its two bugs are still open.

### Bugs

1. **Enter spoils a finished formula that was edited in the middle.** It happens in the panel and in
   the grid's own field. In each case the field holds a whole, valid formula when Enter is pressed.
   - Start over from Scratch, and add parts named `gray-50`, `gray-100` and `gray-500`. In the panel,
     give `window` the formula `gray-100`. Press Left, Backspace, Backspace and `5`, so that it reads
     `gray-50`, and press Enter.
     - *Right:* window is `gray-50`, which is what was typed, and what the same text gives when it's
       typed from the start.
     - *Seen:* it's `gray-500`, another color, and that's saved with no warning. The list of names
       was showing, but its first was `gray-50`. In the grid it takes a second Enter to save it.
   - On Dusk, click primary.hover, which is `lighten(rest, 4%)`. In the panel, double-click `lighten`
     and type `darken`. The swatch turns #604fe2. Press Enter, or Tab.
     - *Right:* the cell keeps `darken(rest, 4%)`.
     - *Seen:* the field reads `darken((rest, 4%)`, and the swatch goes back to #7569fe. No message
       is shown, and clicking another cell loses the edit.

2. **The list of names opens after a formula has been entered, and Tab then garbles the field.** On
   Dusk, click `button`. In the panel, type `mix(white, accent)` over its formula. Press Enter, and
   then Tab.
   - *Right:* the field reads `mix(#ffffff, accent, 50%)`, with no list, and Tab moves on.
   - *Seen:* Enter opens a list that offers `accent`. Tab stays in the field, and makes it
     `mix(#ffffff, accentt, 50%)`. The cell keeps the right formula.

3. **A part that's removed and added again sits on itself.** On Dusk, click `delete`, press Edit part,
   and remove it. That leaves the cursor on delete-text. Press Add part, type `delete`, and press
   Enter.
   - *Right:* the new part is gray, like any other, and delete-text has a color again. Nobody chose
     a surface for it, and "Sits on" never offers a part itself.
   - *Seen:* both have "No color", and the panel says "Circular surfaces: delete → delete".

### For the owner to decide

- **In a theme file, a part's bare name can be read as a CSS color.** With a part `red` of #c2402f,
  the grid's `darken(red, 5%)` means that part. Written in a file by hand, it opens without a word as
  `darken(#ff0000, 5%)`. A file needs `red.rest`, which README.md doesn't say. A bare `accent` is
  refused, but with `"parts.*.rest.formula": isn't valid`, which doesn't name the part.
- **Opaque states get no layer.** README.md says that which cells get one is only tested. Dusk's
  export has `--close--layer` but no `--close--hover--layer`, while the dialog says "A state that's
  left out is the same as Rest". Read that way, the hovered close button is faint white, and not red.
- **A saved theme that can't be read is out of reach after one edit.** With a later version's theme
  in the browser, the page shows Dusk and a warning. Any edit then replaces it without asking, and the
  warning goes. Undo doesn't bring it back. A copy stays in the browser's storage, but the page has no
  way to get it. Should the warning offer to save it as a file?
- **The Lightness slider stops at 50%, and a formula doesn't.** On `lighten(base, 70%)`, one press of
  Left gives 49.5%, which takes Dusk's #e5e4fd to #a3a3ba.
- **The grid cuts a part's name at about 14 letters,** of the 40 allowed, however wide the window is.
  Rows whose names begin with `button-secondary` all read "button-seconda…".

### What was tried

All of it was in Chromium, on the built page.

- 200 random themes of two to four variants, with loops, missing parts, blank own formulas and states
  held on other surfaces. A separate script worked out `mix`, `fade`, `over`, the look-alikes, the
  cells in loops, and the JSON of all variants with layers. It agreed with the page on 1,119
  look-alikes and 20,214 colors. No color was missing without a loop or a missing part being named.
- Pointing at, pressing and clicking all 23 controls of the window, against the exported colors.
- With real keys and clicks: both formula fields and their list of names, pasting into a field, `#` by
  AltGr, other scripts, scrolling during an edit, the sliders, the targets, the search, and Undo's keys
  after a dialog and inside one. By scripted events: the color picker and "Sits on".
- Full storage, a file with a byte order mark or a key given twice, a formula 12 deep across a reload,
  saving and opening two variants, Copy against Download, and removing a variant from another tab
  while Repair all is open.
- Editing by touch. Seven window sizes from 320 wide, none of which scrolled sideways.
- Repair all on palettes whose shades each derive from the last. With 11 shades and 150 pairs it held
  the page for up to 3.5 s, and with 21 shades and 400 pairs, 311 of them failing, for 12 s.
