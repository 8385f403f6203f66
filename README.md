# Solar Layer Stack

A terminal program that follows each band of light down through a stack of solar cell layers, and shows which cell holds back the rest. You enter a spectrum and each material's absorption and voltage, and then reorder, resize and wire the layers. It suggests matching thicknesses, shows which stack gives the most power, and saves a comparison of them.

     Band, nm                  350   450   550   650   750   850   950  1050  1450
     Light in                 1400  5100  6700  7300  6800  6400  4400  5400  16000
                              █████ █████ █████ █████ █████ █████ █████ █████ █████
     ▸A Perovskite    600 nm  1400  5100  6645  6406  4035    ·     ·     ·     ·
        in series                           │     █    ▐█▌  █████ █████ █████ █████
      B Silicon       180 µm    ·     ·    55    894  2765  6400  4153  1351    ·
                                                                    ┃   ▐███▌ █████
     Passed through             0     0     0     0     0     0    247  4049  16000

     Current, mA/cm²                        Could give   Delivers           Voltage
     ┌A Perovskite         ■■■■■■■■■■■□□□□□     23.586     15.618               1 V
     └B Silicon            ■■■■■■■■■■■          15.618     15.618 ◀ weakest  0.62 V
     Power: 25.301 mW/cm². Efficiency: 26.8% of the power in

## Running it

    stet build
    tmp/main                                 # uses solarstack.json and comparison.csv
    tmp/main lab.json --comparison lab.csv

Use a terminal of at least 80 by 24. A new workbook starts with sunlight, five materials and three stacks, whose figures are rough ones for teaching. It's saved in the JSON file as you change it.

If a save fails, as when another copy has changed the file, the screen says "Not saved" and your work goes to a *rescue file* in the same folder. For `lab.json` that's `lab.rescue-1.json`, or the least number that's free. It's an ordinary workbook, and is kept up to date for as long as saves fail. The screen names it, and so does the error if you quit. If that file can't be written either, the workbook is printed as JSON at the end.

Once a run has saved a change, it checks the file at the end, however it's stopped, short of a kill. If the file is gone, it's saved again. If it holds anything else, even another copy's later work, it's left alone, and the run ends as after any failed save, with your work in a rescue file.

To try it, press `n`, type a name and press Enter, which copies the first stack. Press `f` and Enter: the perovskite is thinned to 291 nm, the current rises from 15.618 to 19.601 mA/cm², and the power from 25.301 to 31.754 mW/cm². Press Tab twice to compare the two, and `s` to save the comparison.

The offer from `f` also has the match rounded to two significant digits, here 290 nm, and `r` takes that. If the match is round already, or if its group would deliver less at the rounded thickness than it does now, the offer says so instead.

| Page | Keys | What they do |
|-|-|-|
| Any | Tab, Shift-Tab | Go to the next or the previous page |
| | `s` | Save the comparison, as CSV with a row for each cell |
| | `u` `U` `q` | Undo, redo, quit |
| Stack | ↑ ↓ ← → | Select a layer, and a band to follow |
| | `k` `j`, or Shift with ↑ ↓ | Move the layer up or down |
| | `+` `-` `t` | Thicken the layer, thin it, or type its thickness |
| | `f` | Find the thickness that matches its cell to the rest of its series group. Enter takes it, `r` takes it rounded, and Esc cancels |
| | `w` | Wire it to the layer below: in series, separately, or as one cell |
| | `m` `a` `d` | Change its material, add a layer below it, or delete it |
| | `[` `]` `n` `r` | Go to another stack, or copy or rename this one |
| Light and materials | Arrows, then a digit or Enter | Type a value. Enter goes on to the next band, or after a wavelength stays with its band |
| | ↓ ↑ Tab Shift-Tab, while typing a value | Accept it, and select the entry below, above, to the right or to the left. After a wavelength, that's from where its band now is |
| | `v` | Type the selected material's voltage, or leave it empty to clear it |
| | `a` `d` | Add or delete a band |
| | `n` `r` `x` | Add, rename or delete a material |
| Comparison | ↑ ↓, then Enter `n` `r` `d` | Open, copy, rename or delete a stack |

## The model
Light is counted in whole units of photon flux, and each unit that's absorbed gives 1 µA/cm². A layer transmits exp(−coefficient × thickness) of each band, rounded to the nearest unit, and absorbs the rest. Nothing is reflected.

**Rounding to whole units limits how dim a band can be.** Each layer can be off by half a unit in each band, and many dim bands add that up. With 2,000 bands of 30 units and 1,000 per cm, a cell of ten 100 nm layers gives 0.000 mA/cm² and one layer of 1 µm gives 6.000, where unrounded both would give 5.710. Fewer, wider bands help, since each then has more units. Stack warns when the current that a cell could give differs from its unrounded current by more than 0.1 mA/cm², and by more than 2% of the unrounded one. It names the topmost such cell, and changes no figure.

Light is *used* if it becomes delivered current, and *held back* if a cell absorbs it but a weaker cell in series is in the way. The share of the light that's used isn't an efficiency: germanium alone uses all of it, and delivers 13.9% of its power.

Each material may have a working voltage, and a cell has the lowest of its layers'. **A fixed voltage is a simplification.** A real cell's voltage changes with the light, the temperature and the current that's drawn.

Power is counted in whole nW/cm², which is one unit of light times one millivolt. A unit is worth 1,239,842 ÷ its wavelength in nm, to the nearest millivolt. The power that comes in goes four ways:
- *Delivered:* each cell's voltage times its group's current. Its share of the power in is the *efficiency*.
- *Held back:* each cell's voltage times the current that it could give beyond that.
- *Heat:* the worth of the light that each cell absorbs, less those two.
- *Passed through:* the worth of the light that leaves the bottom.

A stack has no power figures if one of its materials has no voltage, or if a cell's voltage is so high that its heat would be negative. The program says which. Every stack that delivers the most power is marked *best*, unless that's zero.

The saved comparison has a row for each cell. After the currents and the light come the cell's voltage, the stack's power in and its four parts, its efficiency, and whether it's best.

`s` replaces an earlier comparison only if each row under its headings is blank, or has one field for each heading and a number in both columns of current. Otherwise it leaves the file alone and says so. There are two limits:
- A field that you edit in place may go unnoticed, and be lost. So may a row that you add with a cell's shape, such as one that totals both currents.
- Workbooks in one folder share `comparison.csv`, and replace each other's, unless each is given its own with `--comparison`.

## What's proved
For any workbook and any stack, in every calculation or edit that finishes:
- In each band, a layer receives just what the one above transmitted, and absorbs or transmits all of it. What the layers absorb and what passes through add up to exactly what came in.
- Two stacks that are alike down to a layer absorb the same in that layer, whatever lies below it and however they're wired. Resizing, adding or deleting a layer, changing its material, or having two trade places leaves what the layers above absorb. Rewiring leaves what every layer absorbs.
- A stack's cells and series groups follow its own joints, with each of its layers in one cell and each cell in one group. A cell's current is what its layers absorb, and a group delivers exactly its weakest cell's current.
- A cell is found to hold back its group just when no other there is weaker, and one is stronger.
- A stack's power in, and each of its four parts, is what the model above says. The parts add up to exactly what came in, and none is negative.
- A stack has no power figures just when a layer's material has no voltage, or else a cell's heat would be negative. The reason names the topmost such material or cell.
- A stack is found to be best just when it delivers some power, and no other delivers more. One with no figures never is.
- Answering `v` changes nothing in the workbook but voltages, and those never alter what a layer absorbs, and so never alter a current.
- No match is suggested just when the cell is wired by itself, gives at least as much as the weakest other cell with the layer at 1 nm, or gives less with it at 10 mm. The reason says which. A suggestion's currents are the ones that the stack has at those thicknesses.
- The rounded thickness is the nearest one to the match that has two significant digits, with halves up. It's suggested just when it differs from the match and the group delivers no less there than it does now. If it isn't suggested, the reason says which of those failed.
- Taking either suggestion gives the selected layer that thickness, and changes no other layer, wiring, stack, material or band.
- Adding, deleting or moving a band leaves the other bands' numbers alone, and a band keeps its own at a new wavelength. Setting one value changes no other, and a material keeps its voltage when it's renamed or the bands change. Adding, renaming or deleting a material leaves every layer made of what it was, and the other materials as they were.
- Editing a stack's layers, or copying, renaming or deleting a stack, leaves the other stacks as they were. A copy has its original's layers and wiring.
- Bands are in order of wavelength, with none repeated. Every material and stack has a name, and no two materials or two stacks share one.
- A file whose JSON and numbers can be read is refused just when it breaks those rules of order and names, has no bands or no stacks, has the wrong count of coefficients or joints, or has a layer of a material that doesn't exist. The fault that's found is really there, with those names, counts and positions.
- The program deletes none of your files. It only ever writes a file whole, and only as it saves the workbook, a rescue file or the comparison. A save can replace a file, and which ones it may replace is only tested.

The prover can't see into `exp`. So these are proved *given that a thicker layer never lets a greater share through*, which is only tested:
- The matched thickness is the least at which the group delivers the most.
- When no thickness matches, the reason is true at every thickness.
- Changing a voltage never alters either suggestion.

Taking the match never lowers its own group's current. That's proved on the same condition, and it's also checked each time that a match is found, so it holds whatever `exp` does. Either suggestion can still lower the current of a group below, and the stack's power.

These are only tested:
- That the share a layer transmits is the exponential above, to a millionth of a unit of light. Rounding that light to the nearest unit is proved.
- Which cell Stack's warning about rounding names, its unrounded current, and that it fits at 80 by 24.
- The totals of light used and held back.
- How powers and shares are rounded, and that a key is answered within a second with 2,000 bands and twenty stacks of forty layers.
- That on Comparison a stack's layers give up their rows before any of its currents is cut.
- That the stack and the selection stay as they are while an offer is open.
- That the power in an offer is the one that Stack shows once it's taken, and that the whole offer fits at 80 by 24.
- Which names count as blank, or as the same, and how a file's fault is worded.
- That each key makes the edit that it should, that a typed value goes to the selected entry and the selection then moves as it should, undo and the memory that it takes, and that the screen and the CSV show what was calculated.
- That workbooks and comparisons from before there were voltages are still recognized. That the saved workbook reads back the same, and survives a failing disk, a kill or a power cut during a save, and a second copy of the program.
- That `s` replaces only an empty file or a comparison as described above, always replaces one of its own that's untouched, and never takes the workbook's place, even through a link.
- That work that can't be saved reaches a rescue file in time, and that this replaces nothing that the run didn't write.
- That a run which has saved a change exits with 0 only if the workbook's file holds its latest work.

Ranges are checked as a number is typed or a file is read. Indexes and overflow are checked at run time where they aren't proved.
