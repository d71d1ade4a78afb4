# Reviews

## 2027-01-09, at ad88b18

Two small bugs were found. Neither gives a wrong color or ratio, or an unsafe repair.

### Bugs

1. **Opening a theme file does nothing if it differs only in the order of its parts.** Save the
   theme, move a part within its group by editing the file, and open that. The smallest case is to
   open this, and then the same with `b` before `a`:

       {"name": "T", "parts": {
         "a": {"group": "other", "role": "surface", "rest": {"formula": "#111111"}},
         "b": {"group": "other", "role": "surface", "rest": {"formula": "#222222"}}}}

   - *Right:* the page asks to replace the theme, and then lists b before a. It does list them so if
     the same file is opened after Scratch. README.md allows for files that are edited by hand, and
     the page has no other way to move a row within its group.
   - *Seen:* there's no question and no message, and the rows are still a, b. Dusk with all its parts
     reversed is ignored in the same way.

2. **Edit part opens again by itself.** Open the page in two tabs, and add a part named `tooltip`. In
   the first, press Edit part on it. In the second, remove that part, and the first tab's dialog goes.
   In the first, click the cell `button`. In the second, press Undo.
   - *Right:* the part comes back and no dialog opens, since nobody asked for one.
   - *Seen:* the first tab opens "Edit tooltip", with the focus in its Name field, while the cursor
     is on `button`.

### For the owner to decide

- **A misspelled key in a theme file is dropped without a word.** With `"lock"` for `"locks"` and
  `"hovered"` for `"hover"`, Dusk opens with the usual message, but with none of its three locks and
  with primary.hover blank. Repairs are then free to change those colors. Likewise, a file of two
  variants that has lost its `stet_version` line opens with just one. Should these be refused?
- **"No safe change of lightness up to 20% was found" can be said when a small one exists.** README.md
  says that the search can miss one, but the page's advice is to unlock a color or lower the target.
  - `brand` is a locked #808080, and `button` is `brand`. `label` is black text on `button`, and its
    Selected is a locked white, which fails at 3.94. Nothing is offered while button.selected is
    blank. Type `rest` there, which changes no color, and `darken(rest, 3.3%)` is offered.
  - An icon on a locked white is `lighten(ink, 40%)`, `ink` is a locked #eeeeee, and the target is
    1.3. Nothing is offered, though darkening the icon by 9% passes. This is the gap past white that
    README.md names, and it took a target that low to show it.
- **Export and the switch leave out pairs that couldn't be checked.** Copy Dusk as a second variant,
  and make its wallpaper `transparent`. Only 10 of its 71 pairs pass, since 58 can't be measured. The
  switch and Export say that it has 3 failing and the original 5, so it reads as the better one.
- **Saving Edit part takes back another tab's change to that part.** Open it on `caption`, make that
  Large text in another tab, and save the first. It's Text again, as the first form still showed.

### What was tried

All of it was in Chromium, on the built page.

- 800 random themes, with glass, locks and states that have surfaces of their own. A separate script
  worked out each blend and ratio from the downloaded JSON, and compared it with the grid. On 458 of
  them a repair was applied, 143 with changes left out. None broke a pair, changed a locked color or
  an opacity, moved a color by more than 20%, or differed from its preview.
- 4,050 random clicks and keys, in 45 runs. Nothing panicked, and Undo and Redo restored each run's
  first and last themes.
- Parts of the ticket's cases 1, 3 and 7, and Repair all and Export at 390 by 800 with four variants.
- CSS's notations against the browser's own reading, odd amounts, and parts named `red`, `mix`,
  `transparent` and `constructor`. `color-mix(…)` and `calc(…)` are refused, with a message.
- Copying, pasting and deleting blocks, with blanks, across headings and under a search. Unfinished
  formulas while switching variants or undoing. Two tabs, a frozen tab, and Back after another tab's
  edit. Files that are empty, cut short or of a later version, and a theme with no parts.
- Repair all on themes of up to 985 cells and 342 failing pairs, which took 2.4 s at most.
