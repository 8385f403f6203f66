# Notes

## Rules that must always hold
1. No light appears or vanishes: in every band, what is absorbed and what is transmitted add up to exactly what came in, in whole units. Every current, power and suggested thickness comes from those whole units.
2. A series group delivers only the current of its weakest cell.
3. Changing a lower layer never alters what an upper one absorbs.
4. Wherever power is shown, what's delivered, held back, lost as heat and passed through add up to exactly what came in, and none is negative. So no stack is over 100% efficient.
5. No stack delivers more power than one that's marked best.
6. Changing a voltage never alters any light absorbed, any current or any suggested thickness.
7. Taking a suggested thickness, matched or rounded, never lowers what that layer's series group delivers. The stack then has exactly the thickness, currents and power that the offer showed for it, and no other layer has changed thickness.
8. Bands are in order of wavelength, and no two share one. Every material and stack has a name, and no two materials or two stacks share one, whatever its case.
9. Editing the bands or the materials never turns a layer into another material, or gives one band's numbers or one material's voltage to another.
10. Undo and redo give back exactly the workbook that I had.
11. My work is kept. While the workbook's folder can be written to, a change is in the workbook's file or a rescue file as promptly as an ordinary save would have it there, and a run that has saved a change exits with 0 only if the workbook's file holds my latest work. Neither file is ever half written, and no file is ever deleted. Another copy of the program never silently replaces my saved work, and a rescue file never replaces anything that this run didn't write.
12. `s` always replaces a comparison that it saved and nobody has touched, whatever the names in it.

## Other rules that a user would notice

### Answering a question
- A blank answer to `v` clears the voltage, and to any other question it changes nothing. A refused answer stays open with its reason, and the selection doesn't move.
- ↓, ↑, Tab and Shift-Tab accept only a value of the table that can be selected. They do nothing while a voltage or any other answer is typed, so `0.6`, ↓, `2` and Enter give 0.62 V.
- Those four keys accept the value as one change, and stop at the table's edges. After a blank answer they still move, though Enter doesn't.
- A thickness is a whole number of nanometers up to 10 mm, and a wavelength is from 1 to 99,999 nm. A band has up to a billion units. A coefficient is up to 10,000,000 per cm, and a voltage is from 0 to 5 V and may be typed with its `V`. Both have up to three decimal places. A number with a comma is refused, since it could be read two ways.
- A wavelength or a name that's already taken is refused. An invisible character, such as a zero-width space, counts like any other in a name.

### Bands, materials and stacks
- All the stacks in a workbook share its spectrum and materials, so a comparison is always under one light.
- A band's wavelength names, orders and colors it, and sets what its light is worth. It has no part in what's absorbed.
- A new band is dark, and a new material absorbs nothing and has no voltage. A cell has no voltage if one of its layers' materials has none.
- A cell is a run of neighboring layers, and a series group is a run of neighboring cells. Every layer is in a cell.
- Reordering moves the layers, and leaves the wiring where it is. On the bottom layer, `w` changes the joint above it.
- A new layer is 500 nm thick, and is a new cell in series, unless it's added in the middle of a cell. Deleting a layer leaves its neighbors with the looser of its two joints.
- The last band, the last stack, a stack's last layer and a material that a layer uses can't be deleted.
- Undo reaches back to the start of the run. With 2,000 bands and forty materials, a change to the bands or the materials can cost a copy of that table, which is 0.7 MB.

### The screen
- Power has three decimal places and every share has one, whether it's of light or of power. Each is rounded by itself, halves up, so the shares can come to 99.9% or 100.1%. The best stacks are chosen by exact power, so two that look equal may not both be marked.
- The warning about rounding is about the stack that's shown. Its limits apply to the exact unrounded current, and not to the three decimal places that are shown.
- The offer from `f` gives the power at each of its thicknesses, or for each the reason that there's none. A rounded thickness that the layer already has is still offered, and taking it leaves nothing to undo.
- While the offer is open, "Not saved" takes the place of the page's list of keys, to stay clear of the offer.
- On Comparison, a stack's list of layers never takes more than six rows, and gives up all but one before any of its currents is cut, whatever the names and the screen's size. The CSV has them all.

### The workbook's file and rescue files
- The workbook is saved within half a second of a change, before Ctrl-Z suspends the program, and at the end. Its file isn't created until something changes.
- A save fails if something else has changed the file, even in the same way. Files are compared by their bytes, so the same workbook laid out another way counts as something else. Until the end or the next change, the screen doesn't say that the file has been replaced or deleted.
- Work goes on after a failed save. If it still can't be saved at the end, the program exits with 1, or by the signal that stopped it.
- Only `.json` is dropped from a name for its rescue file, so `lab.v2` has `lab.v2.rescue-1.json`. If the workbook's name is a link, the rescue file is beside the link.
- A run gives up its rescue file for the least free number if something else changes or deletes it, even with no new change to save, or if it may no longer write to it. If saves work for a while and then fail again, it goes back to the same rescue file. The screen and the error name a rescue file only if the last attempt left the work in it.
- A material that's saved without a `"voltage"` has none.
- A file that isn't a valid workbook is refused with the reason, and left alone. It's never repaired. The reason names one fault, with the names, counts or wavelengths that lead to it, and counts materials, stacks and layers from 1. Bad JSON or a number out of range is given by its JSON path, which counts from 0.

### The saved comparison
- A stack with no power figures has all five powers and its efficiency empty, even the power in. A cell's voltage is still given, if it has one. With no light, the efficiency is empty.
- A row is blank if it has only commas and spaces, as a spreadsheet saves an empty one. A current may be written as `0` or `1.2E+09`, but not with a unit, a space or a comma.
- `s` replaces an earlier comparison with or without the columns for power, but not one that's no longer valid CSV or UTF-8. It doesn't take the place of a workbook that's yet to be saved, by its name or through links. Those names are compared as they're spelled, even on a disk that ignores case.
