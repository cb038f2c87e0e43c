# Notes

## What must always hold
1. A box has no disposal date while any folder in it is on hold or awaiting its starting event. Otherwise its date is that of its latest folder.
2. No folder is destroyed while it's on hold or before its time is up, even if it has been moved out of the box only on paper.
3. A box never holds more than fits in it, either now or as planned, and no move or gathering loses, copies or alters a folder.
4. A move is suggested only if it fits, its savings exceed its fees, and it takes no disposal date from a box by putting a held or awaiting folder in it.
5. The saving that I'm quoted for a move or a gathering is exactly what my whole bill falls by, fees included. An accepted gathering saves more than nothing.
6. A gathering never puts a held or awaiting folder in a box with a dated one.
7. Following the slips leaves every folder where the screen says it is. `f` records exactly the moves on the slips that are out, whatever I've pressed and however often I've restarted since printing.
8. Printing never erases anything that a person wrote. It replaces only an empty file, or slips that are exactly as they were printed.
9. After `D`, `y` removes just the boxes that the question counted, and leaves every other box as it was. One `u` then puts the archive back exactly as it was, unless rule 11 refuses it.
10. An import takes every row of the spreadsheet, or none.
11. A window that knows that someone else has changed the archive makes no change.

## Other rules
These are the ones that neither SPEC.md nor README.md gives.

**Dates and the bill**
- A folder expires on the anniversary of its event, and may be destroyed from that day. If that month is too short, it's the first of the next.
- A folder whose event has a future date awaits it until that day. The bill does use the date.
- The assumed wait for holds and undated events counts from today, and never gives a box a date. An amount is marked `~` if it involves a box with such a folder, which for a gathering is a box that it takes from.
- Storage is charged on the first of each month, so a box that's due or empty costs nothing more. There's no charge for destruction, and no discounting.
- The rates start at $0.60 a box a month, $5.00 a box opened and $1.50 a folder moved, with a wait of 5 years. They're placeholders for the bank's own.
- Fees are for where folders end up. There's one for each box that the whole plan opens, even a new one, and one for each folder that ends up in another box. So a move that's taken back costs nothing.

**Boxes and folders**
- A folder that has left only on paper still takes up its room, so a new or thicker folder can't have that room, and the box can't be shrunk by it, until the repacking is finished. Another planned move can have it. A saved file that already breaks this still opens, so that it can be repacked.
- Folder ids are unique by their exact spelling. A saved archive with a pair of labels such as B-104 and b-104 opens, and a row goes into the one that it spells exactly. A box can't be renamed, and an empty one is removed with `d`.
- A `hold` of no, n, none or false means that there's no hold. Any other text is a hold.
- In a spreadsheet, a line break is any of Unicode's, even at the edge of a cell. A heading or a cell that has only spaces is blank.
- If a saved folder's event is before 1920, the form refuses any edit to it, even a hold, until the date is corrected or blanked.
- Thicknesses and capacities are 1 to 99,999 mm, rates at most $10,000, periods at most 999 years, and events no later than the year 9000. These keep dates and sums in range.
- The columns are sized for the whole archive, so they don't shift as a list scrolls. Names and bars give way to the figures.

**Moves and suggestions**
- A move is of one or more folders, from one box to one other, and a suggested one has to pay as a whole. By hand, a clerk may make any move that fits, even at a loss or of a held folder.
- A planned move that achieves nothing is suggested for taking back, even if it was made by hand, since its fees are then saved. Moves that save storage get the first choice of boxes.
- Suggestions can be accepted in any order, and new ones may appear afterwards. So one list never offers an empty box both a held or awaiting folder and a move that would give it a date.
- Swaps aren't suggested, and nor is a first move into an empty box, which can't pay by itself.

**Gathering**
- A gathering starts from the plan as it stands, and is quoted at what it adds to the plan's saving. It takes a folder from the box that the plan has it in, both for the limit and for the preview's count. So the limit bounds what it adds to a job, and not the whole job.
- It adds no box while an empty one is left unused that could hold the same folders. Leaving out any one folder, all that one box gives, or all that one box receives would lower its saving. Under a limit, the boxes that save most are preferred. The same archive, day and answers give the same gathering.
- Its form starts afresh each time, with the commonest capacity (the larger on a tie), `G-1` and no limit. Labels count up from the first, and keep its leading zeros.
- If the date changes under its preview, it's planned again, and the screen says so.
- If its moves are taken back other than by `u`, its new boxes stay, empty.

**Slips**
- The slip for any box that's empty as shelved says to start with an empty box of that capacity, and to label it.
- Any change to a slips file's bytes keeps it from being replaced, even an editor's change of line endings. A device or a pipe is left alone too.
- If the program is killed while it prints, or a write reports a failure but may have got through, the slips count as out. They can be printed again or cancelled.
- A saved archive that doesn't say that slips are out has none out. One that says so with no move planned is refused.

**Destroying**
- `D` leaves both boxes of a planned move, even if both are due.
- If the date changes under `D`'s question, the question keeps its boxes. One that has just fallen due waits for the next `D`. If the clock is put back so that one of them is no longer due, `y` is refused, and none goes.
- No log is kept of a destroyed box or a removed folder, and undo doesn't reach back past the start of the run.

**Saving and sharing**
- The file is checked at every key, and within a moment if none is pressed. Any other contents count as someone else's change, even an empty or damaged file. A file that can't be read is OUT OF DATE too, but a change is then made and NOT SAVED.
- If someone else saves between that check and the save of a change, their file isn't overwritten, and the screen says NOT SAVED. That gap is as long as the change takes.
- After someone else's change, forms, lists and previews still open, but questions aren't asked. A form closes when it's refused for that. A window that has unsaved work goes on saying NOT SAVED.
- A window may carry on if the file is put back exactly as it was, as when the other clerk presses `u`.
- If the file is removed or renamed while it's open, the screen says OUT OF DATE, and the next change makes it again. One that was last seen with someone else's change isn't made again, since the new file would lack that change.
- Whatever is unsaved at the end is printed on the terminal as JSON, with no rescue file, and the exit code is 1.
