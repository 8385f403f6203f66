# Reviews

## 2027-01-08, at 6f467d7
No bug was found.

### What was tried
All of it was on the built program, in a terminal of 80 by 24.
- 150 drawn workbooks, dim and bright, against a separate model: the saved currents, powers and best stacks, and in the 59 that gave an offer, its currents, its powers, the match against other thicknesses, and the stack that was saved after Enter or `r`. All agreed.
- Odd numbers in the prompts, a pasted column, keys typed ahead, other keys and Ctrl-C under an offer, resizing under one, and undoing a deleted stack, layer and material.
- Files that were cut short, empty, doubled, too precise or had a repeated key. Names with control characters, commas, quotes or a leading `=`.
- Two copies on one file, directly and through a link, and a third on the rescue file. A hangup just after a change, a missing folder, and devices, folders and the workbook as the comparison's file.
- 2,000 stacks, 3,000 layers, and 99,999 bands of a billion units. With 2,000 bands and twenty stacks of forty layers, no key took half a second. With 99,999 bands and forty layers, a key took 8 to 21 s, but no real spectrum is that fine.

A full disk and denied permissions weren't tried.

### For the owner to decide
These break no rule, and the last three are in NOTES.md, but each could hurt a user.
1. **Work that's already saved can be lost without a warning.** Press `t`, type 123 and press Enter. A second later, put an older copy over the workbook's file, as a sync tool might. Nothing is said, and `q` exits with 0 and writes no rescue file, so the 123 nm is gone. Deleting the file does the same. The program only notices at the next change. Should it check at the end too?
2. **`s` replaces a comparison that has been added to, or that's another workbook's.** A row of notes added at the end of comparison.csv is gone after `s`, though a file with an added column is kept. And `s` in `b.json` replaces the comparison that `a.json` saved in the same folder, unless `--comparison` is given. Should it ask first?
3. **"Rounded" is withheld more often than the open question in NOTES.md suggests.** The layer needn't be near its match. In a new workbook, `f` on Triple junction's Germanium (150 µm) matches at 334 nm, and `r` does nothing, since 330 nm would take 10.645 mA/cm² down to 10.577. A group's bottom layer that's thicker than it need be is apt to meet this whenever its match rounds down. Should it be offered with a warning, or rounded up?
4. **A match can lower the stack's power.** Set Germanium to 0.1 V, and stack 1 nm of it in series with 20 nm of it, with 900 nm of GaInP wired separately below. `f` on the top layer offers 11 nm, which takes the power from 10.624 to 9.178 mW/cm². The offer shows both figures, but doesn't point out the fall.
