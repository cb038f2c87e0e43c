# Reviews

## 2027-01-07, at 367a627
One bug was found. Everything here was seen in the built program, on a terminal.

### Bug: printing again erases a note in the slips file
- **Input.** Import sample/folders.csv, and press `s`, `A`, Esc, `p` and `p`. In slips.txt, add a note at the end of a folder's line:

        [ ] F-1003 for B-102  (Okafor mortgage, 35 mm)  NOT FOUND, ask Dana

  Then press `p` again. A note on a line of its own that begins with `BOX `, such as `BOX B-101 is water-damaged, do not move`, does the same.
- **The right answer.** Printing is refused, and the file is kept. NOTES.md says that a file "that has had a note added or a box ticked is left alone", and its rule 9 is that printing destroys no file but earlier slips.
- **What it did.** It said "Printed the slips to slips.txt.", and the note was gone, with no warning or copy. A line that says just `Ask Dana`, or a `[x]`, does keep the file.

### For the owner to decide
These follow NOTES.md or README.md, or aren't ruled out there, but each could hurt. The worst is first.
1. **A second clerk's hold can be lost.** Two clerks open the sample, and the first adds a box. The second puts F-1031 on hold, and the screen says both NOT SAVED and "Put F-1031 on legal hold." If that window is then closed, nothing is left of the hold, and the first clerk's `D` offers its box, B-104. Should edits be refused while the screen says OUT OF DATE, or unsaved work go to a file?
2. **A placeholder date can get a box destroyed.** A saved 1900-01-01 makes its box due, `D` takes it with the rest, and the form refuses a hold on that folder until the date is changed. 1970-01-01, another common placeholder, is imported with no warning, and does the same but for the hold. Should `D` point such boxes out?
3. **Printed slips can go stale without a word.** After the printing above, put F-1022 on hold. The screen has B-103 on hold, but its slip still says "New disposal date: 2024-12-31", and nothing asks for a new printing. After `c`, slips.txt is also left as it was, with no sign that it's cancelled.
4. **`x` removes a folder that has years to run, and its box may then be due.** In a box with an expired folder and one that's kept until 2048, `x` and `y` on the second let `D` take the box. The question doesn't say that the folder is unexpired, and neither the removal nor the destruction is logged.
5. **Long labels look alike at 80 columns.** WAREHOUSE-NORTH-2019-000102 and -000103 are both `WAREHOUSE-NORTH-2019-00…` in `m`'s list, and the outline cuts off "(to repack)". The lines at the foot give the whole label.

### What was tried, and held up
- About 2,100 random moves, suggestions, gatherings, repackings, `D`s and undos in 84 small archives, against separate arithmetic on the saved file. The bill, the fees, the quotes for suggestions and gatherings, what fits and what `D` took all matched.
- A held folder that has left only on paper. Its old box shows a date and "once repacked", and `D` leaves it.
- Spreadsheets with short and long rows, repeated headings, stray quotes, semicolons, a byte-order mark, other encodings and scripts, leap days and the largest numbers, and the same one twice.
- Two clerks, one of them through a link, with a hold set while the other's `D` was open. An archive that's cut short, or has a misspelled field. `--slips` naming the archive, the spreadsheet, a device, a folder and a missing folder.
- Undoing `D` and `f`, keys in a burst, pasted text, closing the terminal just after a change, tiny terminals, time zones and a storage rate of zero.
- 5,000 and 20,000 boxes, with three mixes of periods, and gatherings into very small and very large boxes. No step took over 4 s.

Midnight, power cuts and a full disk weren't tried.

## 2027-01-07, at a01248f
This looked where the review above didn't, in the built program on a terminal. **No new bug was found.** The code hasn't changed, so the bug and the questions above are still open.

### For the owner to decide
These follow NOTES.md or README.md, or aren't ruled out there, but each could hurt. The worst is first.
1. **A label in the wrong case splits a box, and `D` takes the half without the hold.** Import an expired folder in `B-104` and a held one in `b-104`, with the capacity on both rows. There's no warning, and `D` and `y` record B-104 as destroyed. Should a label that differs from another only in case be refused?
2. **Ditto marks in a hand-typed spreadsheet lose a held folder.** Under the usual headings:

        A,300,F1,Loans,30,7,repaid,2010-01-01,Harlow v. Bank
        A,,F2,Loans,30,7,repaid,2010-01-01,"
        B,300,F3,Loans,30,7,repaid,2010-01-01,"
        B,300,F4,Loans,30,7,repaid,2010-01-01,

   It says "Imported the spreadsheet.", F3's row becomes the reason for F2's hold, and `D` takes B. Two stray quotes in an extra `notes` column swallow a row too. A hold that's typed one cell too far right, under a blank heading, is also dropped. All of these are valid CSV, so they aren't counted as bugs. Should a line break in any cell, or text under a blank heading, refuse the import?
3. **An archive that's renamed or removed while it's open can be forked or lost.** Rename it, and put F-1031 on hold under the new name. In the first window, any change makes the old file again and clears OUT OF DATE, and `D` then offers B-104. A second clerk who uses a hard link gets the same offer, with no warning at any point. If the file is removed and the clerk just presses `q`, the last copy goes, nothing is printed and the exit code is 0.
4. **A retention of `0` is imported with no warning,** and makes its box due. `permanent` is refused, but another system might write it as 0.
5. **Suggestions put dated folders in a held box.** Box A has just a folder that expires on 2030-12-31, and H has room and a hold. `A → H` is suggested, to save ~$16.70, and the folder then stays for as long as the hold does. Likewise, if a clerk plans to move an expired folder out of a held box so that it can be destroyed, `A` puts it back. Rule 10 covers only the other direction.
6. **Two archives in one folder share slips.txt.** Printing the second's slips replaces the first's while those are still out, and no slip names its archive.
7. **Unsaved work in a large archive can't be rescued from the terminal.** Quitting at NOT SAVED with 5,000 boxes prints 480,000 lines, far more than a terminal usually keeps. This adds to question 1 above.
8. **One permanent folder flattens every bar.** Add a folder that's kept for 999 years to the sample, and a box that's kept until 2052 has the same one-cell bar as a folder that expires this year.

### What was tried, and held up
- Midnight, with `D`'s question, the suggestions, `m`'s list, a gathering's preview, the slips and a form open.
- Writes that fail for lack of room, by a limit on file size: the archive, the slips alone, and recovery once there's room. The old file stayed whole, and a failed printing left no slips out.
- 40 kills around a save of 5,000 boxes, three signals just after a change, and 15 pairs of clerks saving at the same moment. The archive always opened, and the clerk who lost was always told.
- 28,000 random keys, clicks, drags, wheel turns and resizes, with no panic. Function keys and Ctrl keys that resemble `A` or `y` did nothing.
- 71 gatherings with odd rates, mixed capacities, limits and a plan under way, against separate arithmetic. Each saved its quote, kept its limit, wasted nothing and used the empty boxes first.
- Headings that differ only in case or spacing, tabs, bare CRs, other ways to write dates, periods and prices, and invisible characters through a save and an edit. An empty archive file, a dangling link and a file's permissions.
- 20,000 boxes with thick folders, permanent ones, no fees and the highest rate, and 2,000 boxes of about 100 thin folders each. The slowest step was accepting a gathering with no fees and hundreds of different periods, at 13 s, where README.md says 2 to 4 s for a change. Keys stayed quick at OUT OF DATE and NOT SAVED.

Power cuts, a disk that's really full, Ctrl-Z, network drives and clerks with different accounts weren't tried.
