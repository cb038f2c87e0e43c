// Moving folders from one box to another, and what that does to the bill.
part of archive

// A move of the folders in one box that have these ids. The boxes are given by position.
pub data Move { from: Size, to: Size, ids: Set<Text> }

// Either amount can be negative, as when a move adds storage or takes back an earlier move.
pub data Quote { storage_saved: Money, fees: Money }

pub fn Quote.net(self) -> Money { @storage_saved - @fees }

pub fn Archive.moving_folders(self, move: Move) -> List<Folder> {
  @boxes[move.from].folders.filter(item => move.ids.has(item.id))
}

pub spec fn fits(records: Archive, move: Move) -> Bool {
  target = records.boxes[move.to]
  moving = records.boxes[move.from].folders.filter(item => move.ids.has(item.id))
  target.folders.sum(item => item.thickness) + moving.sum(item => item.thickness) <= target.capacity
}

pub spec fn copies(records: Archive, wanted: Folder) -> Int {
  records.boxes.sum(box => box.folders.count(item => item == wanted))
}

// Counts the folders with this id that are to be moved between these two boxes.
spec fn planned_count(all_boxes: [Frozen<RecordsBox>], id: Text, from: Text, to: Text) -> Int {
  all_boxes.sum(
    box => box.folders.count(
      item => from != to and item.id == id and item.home == from and box.label == to
    )
  )
}

proof fn split_keeps_copies(folders: [Folder], ids: Set<Text>, wanted: Folder) {
  claim folders.filter(item => ids.has(item.id)).count(item => item == wanted)
      + folders.filter(item => not ids.has(item.id)).count(item => item == wanted)
    == folders.count(item => item == wanted)

  if folders.size > 0 { split_keeps_copies(folders[..folders.size - 1], ids, wanted) }
}

// Returns the two boxes as the move would leave them.
fn Archive.boxes_after(self, move: Move) -> (RecordsBox, RecordsBox) {
  source = @boxes[move.from]
  target = @boxes[move.to]
  staying = source.folders.filter(item => not move.ids.has(item.id))
  (
    packed(source.label, source.capacity, staying, source.shelved_count),
    packed(
      target.label,
      target.capacity,
      target.folders + @moving_folders(move),
      target.shelved_count,
    ),
  )
}

// Returns none if the folders don't fit.
pub fn Archive.quote(self, move: Move, today: Date) -> Quote? {
  require move.from < @boxes.size and move.to < @boxes.size and move.from != move.to
  claim (result is not none) == fits(self, move)

  (source, target) = @boxes_after(move) catch _ { return none }
  Quote {
    storage_saved: billing.storage_cost(@boxes[move.from], @rates, today)
      + billing.storage_cost(@boxes[move.to], @rates, today)
      - billing.storage_cost(source, @rates, today)
      - billing.storage_cost(target, @rates, today),
    fees: billing.handling_fees(source, @rates)
      + billing.handling_fees(target, @rates)
      - billing.handling_fees(@boxes[move.from], @rates)
      - billing.handling_fees(@boxes[move.to], @rates),
  }
}

pub fn Archive.check_plan_can_change(self) {
  if @slips_out_since is some(day) { fail Refusal.slips_out(day) }
}

pub fn Archive.make_move(edit self, move: Move) {
  require move.from < @boxes.size and move.to < @boxes.size and move.from != move.to
  claim succeeds == (old @slips_out_since is none and fits(old self, move))
  claim if fails { identical(self, old self) }

  // No folder is lost, copied or altered.
  claim every item: Folder { copies(self, item) == copies(old self, item) }

  // The folders do arrive, and no other box changes.
  claim if succeeds {
    @boxes[move.to].folders == (old @boxes)[move.to].folders + (old self).moving_folders(move)
      and @boxes[move.from].folders
        == (old @boxes)[move.from].folders.filter(item => not move.ids.has(item.id))
  }

  claim @boxes.size == (old @boxes).size and @rates == old @rates
  claim every at, box in old @boxes {
    @boxes[at].label == box.label
      and @boxes[at].capacity == box.capacity
      and @boxes[at].shelved_count == box.shelved_count
  }

  claim every at in 0..@boxes.size {
    at == move.from or at == move.to or @boxes[at] == (old @boxes)[at]
  }

  @check_plan_can_change()
  (source, target) = @boxes_after(move)
  prove every wanted: Folder {
    source.folders.count(item => item == wanted) + target.folders.count(item => item == wanted)
      == @boxes[move.from].folders.count(item => item == wanted)
        + @boxes[move.to].folders.count(item => item == wanted)
  } by {
    split_keeps_copies(@boxes[move.from].folders, move.ids, wanted)
  }

  @boxes[move.from] = Frozen.of(source)
  @boxes[move.to] = Frozen.of(target)
}

// This is `make_move` in a form that claims can use.
pub fn moved(take records: Archive, move: Move) -> Archive {
  records.make_move(move)
  records
}

pub proof fn quote_matches_totals(before: Archive, move: Move, today: Date) {
  require move.from < before.boxes.size and move.to < before.boxes.size and move.from != move.to
  claim if before.quote(move, today) is some(quote) and moved(before, move) returns after {
    storage_total(before, today) - storage_total(after, today) == quote.storage_saved
      and fee_total(after) - fee_total(before) == quote.fees
  }
}

// A quote is exactly what the move does to the whole bill.
pub proof fn quote_is_exact(before: Archive, move: Move, today: Date) {
  require move.from < before.boxes.size and move.to < before.boxes.size and move.from != move.to
  claim if before.quote(move, today) is some(quote) and moved(before, move) returns after {
    before.storage_cost(today) - after.storage_cost(today) == quote.storage_saved
      and after.handling_fees() - before.handling_fees() == quote.fees
  }

  quote_matches_totals(before, move, today)
}

// The box holds just what was planned, and nothing about a folder has changed but its home.
spec fn is_settled(box: RecordsBox, planned: RecordsBox) -> Bool {
  box.label == planned.label
    and box.capacity == planned.capacity
    and box.folders.size == planned.folders.size
    and box.shelved_count == planned.folders.size
    and every slot, item in planned.folders {
      box.folders[slot] == Folder { ..item, home: planned.label }
    }
}

// Records that the plan's slips are out. Printing them again doesn't change the date.
pub fn Archive.mark_printed(edit self, today: Date) {
  claim @slips_out_since == ((old @slips_out_since) else today)
  claim @boxes == old @boxes and @rates == old @rates

  if @slips_out_since is none { @slips_out_since = today }
}

// Records that the slips won't be followed. The plan stays.
pub fn Archive.cancel_slips(edit self) {
  claim succeeds == (old @slips_out_since is not none)
  claim @slips_out_since is none and @boxes == old @boxes and @rates == old @rates

  if @slips_out_since is none { fail Refusal.no_slips_out }
  @slips_out_since = none
}

// Records that the moves on the slips have been made.
pub fn Archive.finish_repacking(edit self) {
  claim succeeds == (old @slips_out_since is not none)
  claim if fails { self == old self }
  claim @slips_out_since is none

  // No folder is lost, no hold is lifted and no date changes.
  claim @boxes.size == (old @boxes).size and @rates == old @rates
  claim if succeeds {
    every at, planned in old @boxes { is_settled(@boxes[at], planned) }
  }

  if @slips_out_since is none { fail Refusal.no_slips_out }
  @slips_out_since = none
  for edit box in @boxes {
    if not box.needs_repacking() { continue }
    folders = box.folders.map(item => Folder { ..item, home: box.label })
    settled = RecordsBox.new(box.label, box.capacity, folders, folders.size)
      else panic("they're as thick as before")
    box = Frozen.of(settled)
  }
}
