import ./samples { awaiting, day, held, kept, today }

test "a box's date is that of its latest folder, wherever that is" {
  folders = [kept("1", "A", 3), kept("2", "A", 30), kept("3", "A", 7), kept("4", "A", 30)]
  expect disposal(folders, today) == :on(day("2050-01-15"))
}

test "one folder on hold or awaiting its event leaves the box with no date" {
  expired = kept("1", "A", 1)
  expect disposal([expired, held(expired)], today) == :held
  expect disposal([expired, awaiting(expired)], today) == :awaiting_event
  expect disposal([awaiting(expired), held(expired)], today) == :held
  expect disposal([], today) == :empty
}

test "a box can be filled to the last millimetre, and no further" {
  folders: List<Folder> = [kept("1", "A", 1, 60), kept("2", "A", 1, 40)]
  expect RecordsBox.new("A", 100, folders, 2) is some(full) and full.room() == 0
  expect RecordsBox.new("A", 99, folders, 2) is none
}

test "folders have an undated one just when their box is on hold or awaiting an event" (
  folders: List<Folder>,
  now: Date,
) {
  expect has_undated(folders, now) == (disposal(folders, now) is :held | :awaiting_event)
}
