# Notes

## What must always hold
1. A box has no disposal date while any folder in it is on hold or awaiting its starting event. Otherwise its date is that of its latest folder.
2. No folder is destroyed while it's on hold or before its time is up, even if it has been moved out of the box only on paper.
3. A box never holds more than fits in it, either now or as planned, and no move or gathering loses, copies or alters a folder.
4. A move is suggested only if it fits, its savings exceed its fees, and it takes no disposal date from a box by putting a held or awaiting folder in it.
5. The saving that I'm quoted for a move or a gathering is exactly what my whole bill falls by, fees included. An accepted gathering saves more than nothing.
6. A gathering never puts a held or awaiting folder in a box with a dated one.
7. Following the slips leaves every folder where the screen says it is. `f` records exactly the moves on the slips that are out, whatever I've pressed and however often I've restarted since printing.
8. Printing never erases anything that a person wrote. It replaces only an empty file, or slips that are exactly as they were printed.
9. After `D`, `y` removes just the boxes that the question counted, and leaves every other box as it was. One `u` then puts the archive back exactly as it was, unless rule 11 refuses it.
10. An import takes every row of the spreadsheet, or none.
11. A window that knows that someone else has changed the archive makes no change.

## Other rules
- A folder expires on the anniversary of its event, and may be destroyed from that day. If that month is too short, it's the first of the next. Today is the computer's local date, and moves on while the program is open.
- A folder whose event has a future date awaits it until that day. The bill does use the date.
- A box with no disposal date is priced as if holds were lifted, and undated events happened, a set number of years from today (5 at first, and the clerk can change it). That never gives it a date. Amounts that rest on it are marked `~`.
- Storage is charged on the first of each month, from next month through the month of the disposal date. A box that's due or empty costs nothing more. There's no charge for destruction, and no discounting.
- The rates start at $0.60 a box a month, $5.00 a box opened and $1.50 a folder moved. They're placeholders for the bank's own.
- There's one fee for each box that's opened, and one for each folder that ends up in another box. Fees are for where folders end up. A box is opened once for the whole plan, and a move that's taken back costs nothing.
- A fee that's no longer needed is a saving. So a planned move that achieves nothing is suggested for taking back, even if it was made by hand, and `A` accepts that with the rest, unless it would break rule 4.
- A move is of one or more folders, from one box to one other, and has to fit and pay as a whole.
- A folder that has left only on paper still takes up its room, so a new or thicker folder can't have that room, and the box can't be shrunk by it, until the repacking is finished. Another planned move can have it. A saved file that already breaks this still opens, so that it can be repacked.
- A folder on hold may be moved. By hand, a clerk may make any move that fits, even at a loss.
- Suggestions don't compete for room or spoil each other's savings, so any of them can be accepted in any order. Each is priced by itself, so together they may save more but never less, and new ones may appear afterwards.
- A folder that's on hold or awaiting its event is suggested only for a box that has no disposal date as planned, or is empty. One list never offers an empty box both such a folder and a move that would give it a date.
- Moves that save storage get the first choice of boxes, before those that only undo part of the plan.
- Swaps aren't suggested, and nor is a first move into an empty box, which can't pay by itself. The clerk can plan those by hand, and `g` fills empty boxes.
- A gathering fills only new boxes, and those that are empty both as shelved and as planned before it. It adds no box while one of those is left unused that could hold the same folders, and leaves no new box empty. A new box costs the usual fee and storage.
- A gathering starts from the plan as it stands, may send on a folder that's already being moved, and is quoted at what it adds to the plan's saving. That's marked `~` if a box that it takes from has no disposal date.
- A gathering takes a folder from the box that the plan has it in, both for the limit and for the preview's count. So the limit bounds what it adds to a job, and not the whole job.
- Leaving out any one folder of a gathering, all that one box gives, or all that one box receives would lower its saving. Folders with near dates share a box, and under a limit the boxes that save most are preferred. The same archive, day and answers give the same gathering.
- A gathering's form starts afresh each time, with the commonest capacity (the larger on a tie), `G-1` and no limit. Labels count up from the first, keep its leading zeros, and skip any that are in use, in any case.
- If the date changes under a gathering's preview, it's planned again, and the screen says so.
- Once accepted, a gathering's moves are like any others. If they're taken back other than by `u`, its new boxes stay, empty.
- The slip for any box that's empty as shelved says to start with an empty box of that capacity, and to label it.
- In a spreadsheet, a line break is any of Unicode's, even at the edge of a cell. A heading or a cell that has only spaces is blank.
- A `hold` of no, n, none or false means that there's no hold. Any other text is a hold.
- Folder ids are unique by their exact spelling. A new box's label has to differ from every other by more than the case of A to Z. A saved archive with a pair such as B-104 and b-104 opens, and a row goes into the one that it spells exactly. A box can't be renamed. An empty one is removed with `d`.
- Any clerk may remove a folder that isn't on hold or being moved, even if it has years to run, and its box may then be due. That isn't logged.
- `D` leaves every box that a planned move goes into or out of, even if both of the move's boxes are due.
- If the date changes under `D`'s question, the question keeps its boxes. One that has just fallen due waits for the next `D`. If the clock is put back so that one of them is no longer due, `y` is refused, and none goes.
- A destroyed box leaves the archive, and no log of it is kept. Undo reaches back to the latest printing, or else to the start of the run.
- If someone else has changed the archive's file, or it can't be read, the screen says OUT OF DATE within a moment. Any other contents count as someone else's change, even an empty or damaged file. A file that can't be read doesn't, so a change is then made and NOT SAVED.
- The file is checked at every key, and a change is saved before it's shown. If someone else saves between the two, their file isn't overwritten, and the screen says NOT SAVED. That gap is as long as the change takes, which is seconds in a very large archive.
- After someone else's change, forms, lists and previews still open, but questions aren't asked. A form closes when it's refused for that. A window that has unsaved work refuses changes too, and goes on saying NOT SAVED.
- Whatever is unsaved at the end is printed on the terminal as JSON, with no rescue file, and the exit code is 1.
- If the archive's file is removed or renamed while it's open, the screen says OUT OF DATE, and the next change makes it again. One that was last seen with someone else's change isn't made again, since the new file would lack that change.
- A window may carry on if the file is put back exactly as it was, as when the other clerk presses `u`.
- Any change to a slips file's bytes keeps it from being replaced, even an editor's change of line endings. A device or a pipe is left alone too. Untouched slips are replaced even if they're another archive's.
- Printing and destroying a box are refused while the screen says NOT SAVED or OUT OF DATE. The file is checked at that moment, both at `d` or `D` and at its `y`.
- That slips are out is saved before any is written, and a printing that fails leaves that as it was. If the program is killed in between, or a write reports a failure but may have got through, they count as out, and can be printed again or cancelled.
- A folder's id can't be changed while it's on slips that are out, though every other edit is allowed.
- An event date before 1920 that's already saved stays, so its box may show as due. The form refuses any edit to that folder, even a hold, until the date is corrected or blanked.
- A saved archive that doesn't say that slips are out has none out. One that says so with no move planned is refused.
- At 80 columns, every list shows its thicknesses, capacities and amounts whole, under their headings and with a space between columns. The columns are sized for the whole archive, so they don't shift as a list scrolls, and names and bars give way.
- An archive is expected to have up to about 20,000 boxes. The search for suggestions runs after every change, and its time grows with the square of their number.
- Thicknesses and capacities are 1 to 99,999 mm, rates at most $10,000, periods at most 999 years, and events no later than the year 9000. These keep dates and sums in range.
