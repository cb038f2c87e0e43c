# Notes

## Open questions about the spec
- **What does a box with no disposal date cost?** The spec wants a bill, but such a box has no end. We assume that holds are lifted, and undated events happen, a set number of years from today (5 at first, and the clerk can change it). That only prices the box, and never gives it a date. Amounts that rest on it are marked `~`.
- **Can a move be of several folders?** If two folders are equally long-lived, moving either one saves nothing. So we take a move to be one or more folders, from one box to one other, and it has to fit and pay as a whole.
- **What are the handling fees?** We charge one fee for each box that's opened, and one for each folder that ends up in another box.
- **Has an event with a future date happened?** We say no: the folder awaits it until that day. The bill does use the date.

## What must always hold
1. A box has no disposal date while any folder in it is on hold or awaiting its starting event. Otherwise its date is that of its latest folder.
2. No folder is destroyed while it's on hold or before its time is up, even if it has been moved out of the box only on paper.
3. A box never holds more than fits in it.
4. Moving never loses, copies or alters a folder.
5. A move is suggested only if it fits and the savings exceed the fees.
6. The saving that I'm quoted for a move is just what my bill falls by.
7. Following the slips leaves every folder where the screen says it is.
