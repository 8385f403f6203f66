# Notes

## Open questions
- The spec speaks of current and never of voltage, so no power or efficiency is worked out. Stacks are compared by their currents and by where the light ends up, and none is called the best. Should materials have a voltage?
- The spec doesn't say which layers may be grouped. Here a cell is a run of neighboring layers, and a series group is a run of neighboring cells. Every layer is in a cell.

## Rules that must always hold
1. No light appears or vanishes: in every band, what is absorbed and what is transmitted add up to exactly what came in, in whole units.
2. A series group delivers only the current of its weakest cell.
3. Changing a lower layer never alters what an upper one absorbs.
4. Taking a suggested thickness never lowers what that layer's series group delivers.
5. Editing the bands or the materials never turns a layer into another material, or gives one band's numbers to another.
6. My saved work is never half written, and is never silently replaced by another copy of the program.
