# Solar Layer Stack

Researchers stack solar cells so that each catches colors that the one above lets through. This terminal program helps a student to explore such stacks. It follows each band of light down through the layers, and shows which cell holds back the rest.

You enter a spectrum and each material's absorption and voltage, and then reorder, resize and wire the layers. The program suggests matching thicknesses, shows which stack gives the most power, and saves a comparison of the stacks.

     Band, nm                  350   450   550   650   750   850   950  1050  1450
     Light in                 1400  5100  6700  7300  6800  6400  4400  5400  16000
                              █████ █████ █████ █████ █████ █████ █████ █████ █████
     ▸A Perovskite    600 nm  1400  5100  6645  6406  4035    ·     ·     ·     ·
        in series                           │     █    ▐█▌  █████ █████ █████ █████
      B Silicon       180 µm    ·     ·    55    894  2765  6400  4153  1351    ·
                                                                    ┃   ▐███▌ █████
     Passed through             0     0     0     0     0     0    247  4049  16000

     Current, mA/cm²                        Could give   Delivers           Voltage
     ┌A Perovskite         ■■■■■■■■■■■□□□□□     23.586     15.618               1 V
     └B Silicon            ■■■■■■■■■■■          15.618     15.618 ◀ weakest  0.62 V
     Power: 25.301 mW/cm². Efficiency: 26.8% of the power in

## Try it
Build the program, and start it in a terminal of at least 80 by 24:

    stet build
    tmp/main

The spectrum, the materials and the stacks make up a *workbook*. A new one has sunlight, five materials and three stacks, whose figures are rough ones for teaching. It opens on the stack above, where the silicon holds back the perovskite. To match the two:

1. Press `n`, type `Matched` and press Enter, which copies the stack.
2. Press `f`. A box, called the *offer*, suggests thinning the perovskite from 600 nm to 291 nm.
3. Press Enter to take that. The current rises from 15.618 to 19.601 mA/cm², and the power from 25.301 to 31.754 mW/cm².
4. Press Tab twice, to see the copy beside the original on the Comparison page.
5. Press `s` to save the comparison in `comparison.csv`, and `q` to quit.

The workbook is saved in `solarstack.json` as you change it, and the next run carries on from there. You can name other files for both:

    tmp/main lab.json --comparison lab.csv

## Keys
| Page | Keys | What they do |
|-|-|-|
| Any | Tab, Shift-Tab | Go to the next or the previous page |
| | `s` | Save the comparison, as CSV with a row for each cell |
| | `u` `U` `q` | Undo, redo, quit |
| Stack | ↑ ↓ ← → | Select a layer, and a band to follow |
| | `k` `j`, or Shift with ↑ ↓ | Move the layer up or down |
| | `+` `-` `t` | Thicken the layer, thin it, or type its thickness |
| | `f` | Find the thickness that matches its cell to the rest of its series group. Enter takes it, `r` takes it rounded, and Esc cancels |
| | `w` | Wire it to the layer below: in series, separately, or as one cell |
| | `m` `a` `d` | Change its material, add a layer below it, or delete it |
| | `[` `]` `n` `r` | Go to another stack, or copy or rename this one |
| Light and materials | Arrows, then a digit or Enter | Type a value. Enter goes on to the next band, or after a wavelength stays with its band |
| | ↓ ↑ Tab Shift-Tab, while typing a value | Accept it, and select the entry below, above, to the right or to the left. After a wavelength, that's from where its band now is |
| | `v` | Type the selected material's voltage, or leave it empty to clear it |
| | `a` `d` | Add or delete a band |
| | `n` `r` `x` | Add, rename or delete a material |
| Comparison | ↑ ↓, then Enter `n` `r` `d` | Open, copy, rename or delete a stack |

The offer from `f` makes two suggestions: the match, and the match rounded to two significant digits, with halves up. In the example, that's 290 nm. If the match is round already, or if its group would deliver less at the rounded thickness than it does now, the offer says so instead.

No thickness is suggested for a cell that's wired by itself, that's the weakest even with the layer at 10 mm, or that keeps up with the weakest other cell even at 1 nm. The program says which it is. A suggestion matches the currents of one group, so it can lower the current of a group below, and the stack's power.

## The model
Light is counted in whole units of photon flux, and each unit that's absorbed gives 1 µA/cm². A layer transmits exp(−coefficient × thickness) of each band, rounded to the nearest unit, and absorbs the rest. Nothing is reflected.

Light is *used* if it becomes delivered current, and *held back* if a cell absorbs it but a weaker cell in series is in the way. The share of the light that's used isn't an efficiency: germanium alone uses all of it, and delivers 13.9% of its power.

Each material may have a working voltage, and a cell has the lowest of its layers'. **A fixed voltage is a simplification.** A real cell's voltage changes with the light, the temperature and the current that's drawn.

Power is counted in whole nW/cm², which is one unit of light times one millivolt. A unit is worth 1,239,842 ÷ its wavelength in nm, to the nearest millivolt. The power that comes in goes four ways:
- *Delivered:* each cell's voltage times its group's current. Its share of the power in is the *efficiency*.
- *Held back:* each cell's voltage times the current that it could give beyond that.
- *Heat:* the worth of the light that each cell absorbs, less those two.
- *Passed through:* the worth of the light that leaves the bottom.

A stack has no power figures if one of its materials has no voltage, or if a cell's voltage is so high that its heat would be negative. The program says which. Every stack that delivers the most power is marked *best*, unless that's zero.

## Your files
**The comparison** is a CSV file with a row for each cell. After the currents and the light come the cell's voltage, the stack's power in and its four parts, its efficiency, and whether it's best. `s` replaces an empty file. It replaces an earlier comparison only if each row under its headings is blank, or has one field for each heading and a number in both columns of current. Otherwise it leaves the file alone and says so.

**If the workbook can't be saved,** as when another copy of the program has changed its file, the screen says "Not saved" and your work goes to a *rescue file* in the same folder. For `lab.json` that's `lab.rescue-1.json`, or the least number that's free. It's an ordinary workbook, and is kept up to date for as long as saves fail. The screen names it, and so does the error if you quit. If that file can't be written either, the workbook is printed as JSON at the end.

**At the end,** a run that has saved a change checks the workbook's file, however it's stopped, short of a kill. If the file is gone, it's saved again. If it holds anything else, even another copy's later work, it's left alone, and the run ends as after any failed save, with your work in a rescue file.

## Limits
**Rounding to whole units limits how dim a band can be.** Each layer can be off by half a unit in each band, and many dim bands add that up. With 2,000 bands of 30 units and 1,000 per cm, a cell of ten 100 nm layers gives 0.000 mA/cm² and one layer of 1 µm gives 6.000, where unrounded both would give 5.710. Fewer, wider bands help, since each then has more units. Stack warns when the current that a cell could give differs from its unrounded current by more than 0.1 mA/cm², and by more than 2% of the unrounded one. It names the topmost such cell, and changes no figure.

There are other limits too:
- Undo can keep a copy of the table for each value that you type into it. Typing one column of a table of 2,000 bands and forty materials took 1.3 GB.
- Long names that differ only at the end look alike on Comparison and in the list of materials.
- If the workbook's folder can't be written to and the terminal closes, unsaved work is lost.
- `s` won't replace its own comparison once the line endings or the byte-order mark have changed.
- `s` may not notice a field that you've edited in place, or a row that you've added with a cell's shape, such as one that totals both currents. Those are then lost.
- Workbooks in one folder share `comparison.csv`, and replace each other's, unless each is given its own with `--comparison`.

## What's proved, and what's only tested
A proof holds for any workbook and any stack, in every calculation or edit that finishes. A test tries only some cases. The proofs are about the calculations and the edits, so it's only tested that each key makes the right edit, and that the screen and the CSV show what was calculated. Ranges are checked as a number is typed or a file is read. Indexes and overflow are checked at run time where they aren't proved.

`stet prove --thorough` checks the proofs, and `stet test --thorough --scripts` runs the tests.

### Light and current
These are proved:
- In each band, a layer receives just what the one above transmitted, and absorbs or transmits all of it, rounded to the nearest unit. What the layers absorb and what passes through add up to exactly what came in.
- What a layer absorbs doesn't depend on what lies below it, on the wiring or on any voltage. So no edit to a layer alters what the layers above it absorb, and typing a voltage alters no current.
- A stack's cells and series groups follow its wiring, with each layer in one cell and each cell in one group. A cell's current is what its layers absorb, and a group delivers exactly its weakest cell's current. A cell is found to hold back its group just when no other there is weaker, and one is stronger.

The prover can't see into `exp`. So it's only tested that a layer's share of the light is the exponential above, to a millionth of a unit, and that a thicker layer never lets a greater share through. The totals of light used and held back are only tested too, and so is Stack's warning about rounding.

### Power
These are proved:
- A stack's power in, and each of its four parts, is what the model says. The parts add up to exactly what came in, and none is negative.
- A stack has no power figures just when a layer's material has no voltage, or else a cell's heat would be negative. The reason names the topmost such material or cell.
- A stack is found to be best just when it delivers some power, and no other delivers more.

How powers and shares are rounded is only tested.

### Suggested thicknesses
These are proved:
- No match is found in just the three cases given under Keys, and the reason says which. A suggestion's currents are the ones that the stack has at that thickness.
- The rounded thickness is the nearest one to the match that has two significant digits. It's suggested just when it differs from the match and the group delivers no less there than it does now. If it isn't suggested, the reason says which of those failed.
- Taking either suggestion gives the selected layer that thickness, and changes no other layer, wiring, stack, material or band.

These are proved only *given that a thicker layer never lets a greater share through*:
- The matched thickness is the least at which the group delivers the most, and when none matches, the reason is true at every thickness.
- Changing a voltage never alters either suggestion.
- Taking the match never lowers its own group's current. That's also checked each time that a match is found, so it holds whatever `exp` does.

It's only tested that the stack and the selection stay as they are while an offer is open, and that the offer's power is the one that Stack shows once it's taken.

### Editing the workbook
These are proved:
- Bands are in order of wavelength, with none repeated. Every material and stack has a name, and no two materials or two stacks share one.
- Setting one value changes no other. Adding, deleting or moving a band leaves the other bands' numbers alone, and a band keeps its own at a new wavelength.
- Adding, renaming or deleting a material leaves every layer made of what it was, and the other materials as they were. A material keeps its voltage when it's renamed or the bands change.
- Editing a stack's layers, or copying, renaming or deleting a stack, leaves the other stacks as they were. A copy has its original's layers and wiring.

It's only tested which names count as blank or as the same, that a typed value goes to the selected entry, and where the selection then moves. Undo and redo are only tested too.

### Reading and saving files
These are proved:
- A file whose JSON and numbers can be read is refused just when it breaks those rules of order and names, has no bands or no stacks, has the wrong count of coefficients or joints, or has a layer of a material that doesn't exist. The fault that's found is really there, with its names, counts and positions.
- The program deletes none of your files. It only ever writes a file whole, and only as it saves the workbook, a rescue file or the comparison.

A save can replace a file, and which ones it may replace isn't proved. These are only tested:
- A saved workbook reads back the same, and survives a failing disk, a kill or a power cut during a save, and a second copy of the program. Files from before there were voltages are still recognized, and a refused file's fault is rightly worded.
- Work that can't be saved reaches a rescue file in time, and that replaces nothing that the run didn't write. A run that has saved a change exits with 0 only if the workbook's file holds its latest work.
- `s` replaces only the files described above, always replaces a comparison of its own that's untouched, and never takes the workbook's place, even through a link.

### The screen, speed and memory
Nothing here is proved. The tests check that the offer and the warning about rounding fit at 80 by 24, and that on Comparison a stack's layers give up their rows before any of its currents is cut. With 2,000 bands and forty materials, they check that a key is answered within a second among twenty stacks of forty layers, and that 2,000 changes to stacks take under 100 MB.
