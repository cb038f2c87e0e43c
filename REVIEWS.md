# Reviews

## 2027-01-07, at 367a627
One bug was found. Everything here was seen in the built program, on a terminal.

### Bug: printing again erases a note in the slips file
- **Input.** Import sample/folders.csv, and press `s`, `A`, Esc, `p` and `p`. In slips.txt, add a note at the end of a folder's line:

        [ ] F-1003 for B-102  (Okafor mortgage, 35 mm)  NOT FOUND, ask Dana

  Then press `p` again. A note on a line of its own that begins with `BOX `, such as `BOX B-101 is water-damaged, do not move`, does the same.
- **The right answer.** Printing is refused, and the file is kept. NOTES.md says that a file "that has had a note added or a box ticked is left alone", and its rule 9 is that printing destroys no file but earlier slips.
- **What it did.** It said "Printed the slips to slips.txt.", and the note was gone, with no warning or copy. A line that says just `Ask Dana`, or a `[x]`, does keep the file.

### For the owner to decide
These follow NOTES.md or README.md, or aren't ruled out there, but each could hurt. The worst is first.
1. **A second clerk's hold can be lost.** Two clerks open the sample, and the first adds a box. The second puts F-1031 on hold, and the screen says both NOT SAVED and "Put F-1031 on legal hold." If that window is then closed, nothing is left of the hold, and the first clerk's `D` offers its box, B-104. Should edits be refused while the screen says OUT OF DATE, or unsaved work go to a file?
2. **A placeholder date can get a box destroyed.** A saved 1900-01-01 makes its box due, `D` takes it with the rest, and the form refuses a hold on that folder until the date is changed. 1970-01-01, another common placeholder, is imported with no warning, and does the same but for the hold. Should `D` point such boxes out?
3. **Printed slips can go stale without a word.** After the printing above, put F-1022 on hold. The screen has B-103 on hold, but its slip still says "New disposal date: 2024-12-31", and nothing asks for a new printing. After `c`, slips.txt is also left as it was, with no sign that it's cancelled.
4. **`x` removes a folder that has years to run, and its box may then be due.** In a box with an expired folder and one that's kept until 2048, `x` and `y` on the second let `D` take the box. The question doesn't say that the folder is unexpired, and neither the removal nor the destruction is logged.
5. **Long labels look alike at 80 columns.** WAREHOUSE-NORTH-2019-000102 and -000103 are both `WAREHOUSE-NORTH-2019-00…` in `m`'s list, and the outline cuts off "(to repack)". The lines at the foot give the whole label.

### What was tried, and held up
- About 2,100 random moves, suggestions, gatherings, repackings, `D`s and undos in 84 small archives, against separate arithmetic on the saved file. The bill, the fees, the quotes for suggestions and gatherings, what fits and what `D` took all matched.
- A held folder that has left only on paper. Its old box shows a date and "once repacked", and `D` leaves it.
- Spreadsheets with short and long rows, repeated headings, stray quotes, semicolons, a byte-order mark, other encodings and scripts, leap days and the largest numbers, and the same one twice.
- Two clerks, one of them through a link, with a hold set while the other's `D` was open. An archive that's cut short, or has a misspelled field. `--slips` naming the archive, the spreadsheet, a device, a folder and a missing folder.
- Undoing `D` and `f`, keys in a burst, pasted text, closing the terminal just after a change, tiny terminals, time zones and a storage rate of zero.
- 5,000 and 20,000 boxes, with three mixes of periods, and gatherings into very small and very large boxes. No step took over 4 s.

Midnight, power cuts and a full disk weren't tried.
