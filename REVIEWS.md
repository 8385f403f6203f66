# Reviews

## 2027-01-08, at 6f467d7
No bug was found.

### What was tried
All of it was on the built program, in a terminal of 80 by 24.
- 150 drawn workbooks, dim and bright, against a separate model: the saved currents, powers and best stacks, and in the 59 that gave an offer, its currents, its powers, the match against other thicknesses, and the stack that was saved after Enter or `r`. All agreed.
- Odd numbers in the prompts, a pasted column, keys typed ahead, other keys and Ctrl-C under an offer, resizing under one, and undoing a deleted stack, layer and material.
- Files that were cut short, empty, doubled, too precise or had a repeated key. Names with control characters, commas, quotes or a leading `=`.
- Two copies on one file, directly and through a link, and a third on the rescue file. A hangup just after a change, a missing folder, and devices, folders and the workbook as the comparison's file.
- 2,000 stacks, 3,000 layers, and 99,999 bands of a billion units. With 2,000 bands and twenty stacks of forty layers, no key took half a second. With 99,999 bands and forty layers, a key took 8 to 21 s, but no real spectrum is that fine.

A full disk and denied permissions weren't tried.

### For the owner to decide
These break no rule, and the last three are in NOTES.md, but each could hurt a user.
1. **Work that's already saved can be lost without a warning.** Press `t`, type 123 and press Enter. A second later, put an older copy over the workbook's file, as a sync tool might. Nothing is said, and `q` exits with 0 and writes no rescue file, so the 123 nm is gone. Deleting the file does the same. The program only notices at the next change. Should it check at the end too?
2. **`s` replaces a comparison that has been added to, or that's another workbook's.** A row of notes added at the end of comparison.csv is gone after `s`, though a file with an added column is kept. And `s` in `b.json` replaces the comparison that `a.json` saved in the same folder, unless `--comparison` is given. Should it ask first?
3. **"Rounded" is withheld more often than the open question in NOTES.md suggests.** The layer needn't be near its match. In a new workbook, `f` on Triple junction's Germanium (150 µm) matches at 334 nm, and `r` does nothing, since 330 nm would take 10.645 mA/cm² down to 10.577. A group's bottom layer that's thicker than it need be is apt to meet this whenever its match rounds down. Should it be offered with a warning, or rounded up?
4. **A match can lower the stack's power.** Set Germanium to 0.1 V, and stack 1 nm of it in series with 20 nm of it, with 900 nm of GaInP wired separately below. `f` on the top layer offers 11 nm, which takes the power from 10.624 to 9.178 mW/cm². The offer shows both figures, but doesn't point out the fall.

## 2027-01-08, a second review, at ecf8bd1
One small bug was found, in what's drawn. No figure was miscalculated.

### Bug: Comparison cuts off a tall stack's currents, though its layers could make room
**Input.** At 80 by 24, in a new workbook, rename Perovskite to `Cs0.05(FA0.83MA0.17)0.95Pb(I0.83Br0.17)3`. On Series tandem's top layer, press `a` and Enter 22 times. Go back to the top, and press `w` and ↓ 23 times, so that the 24 cells are separate. Open Comparison.

**The right answer** has all 24 currents, ending with Silicon's `11.904 mA/cm² from X`. NOTES.md says that the list of layers is cut "after about six rows, or sooner to leave room for its currents". With the name Perovskite, they're all shown.

**What it did.** The layers take nine rows, and the currents stop at `0.000 mA/cm² from T; 0.000 mA/cm² from …`. X, the second largest, is missing, and Page Down doesn't reach it. The CSV has it. With that name, it was seen from 22 separate cells, or twelve series pairs.

A milder case needs no long name. Forty layers of Germanium, 10 nm each, in twenty separate series pairs, end with `from AM-AN, held back by A…` where it should be `AN`, while the layers still take four rows.

### What was tried
All of it was on the built program.
- 120 drawn sessions of 250 actions against a separate model, on terminals from 80 by 24 to 300 by 60. They mixed every edit but `f` with undo, redo, and refused and canceled answers. The saved workbook, the selection, the followed band and the shares of light all agreed.
- Writes that fail partway (by a limit on file size), followed by `q`, Ctrl-C, SIGTERM, a hangup, or the limit being lifted. A file or folder that's renamed while in use.
- Ctrl-Z and `fg` in a real shell, in the middle of a prompt, and with the file changed meanwhile. Saving while a key is held down.
- File names that are very long, aren't UTF-8 or have a line break. Hard links, links that loop, links in a rescue file's place, and a pipe as the comparison. Workbooks with a byte-order mark, other encodings, exponents, null and −0.
- Wide characters, long names, up to 60 cells, screens from 0 by 0 to 500 by 200, and Alt, keypad and pasted keys.
- Memory with 2,000 bands and forty materials: 2,000 changes to stacks took at most 30 MB, including copies, and with saves failing.

Denied permissions still weren't tried, since this ran as root. Nor was a disk that's really full.

### For the owner to decide
These break no rule, but each could hurt a user.
1. **↓ or Tab in the middle of a value joins two numbers.** On Light and materials, type `1500`, ↓, `5200` and Enter, as in a spreadsheet. The ↓ is ignored, so 350 nm gets 15005200 units. The prompt does show that. Should ↓ accept the value?
2. **Rounding to whole units can swallow all of a current in a fine spectrum.** Sunlight in 2,000 bands is about 30 units each. At 1,000 per cm, one layer of 1 µm then gives 6.000 mA/cm², and one cell of ten 100 nm layers gives 0.000. Unrounded, both are 5.710. Should the program or README.md warn of that?
3. **Typing in a measured table takes a lot of memory.** With 2,000 bands and forty materials, entering one material's column took 1.3 GB. NOTES.md gives the 0.7 MB for each change, but at that rate the whole table would need some 50 GB in one run.
4. **Work is lost if its folder can't be written to and the terminal closes.** Open `d/a.json`, rename `d`, make a change and hang up. The screen did say "Not saved", but the change is in no file. Should there be a second place for a rescue file?
5. **Names that differ only at the end look the same.** "Perovskite on silicon, thick top" and "Perovskite on silicon, thin top" are both listed as "Perovskite on silicon…" on Comparison. The list from `m` cuts materials' names at about 44 columns.
6. **`s` refuses its own comparison once another tool has changed its line endings or dropped its byte-order mark.** It says that the file "holds something else", though it has the same headings and rows.
