// All of the boxes, and the changes that a clerk can make to them. A change that's refused leaves
// the archive as it was.
part moves, fillings, destruction

import time { Date }
import ./billing { Money, Rates }
import ./boxes { RecordsBox }
import ./folder { Folder, Millimetres }
import ./labels { clash }

// Versions of an archive share the boxes that haven't changed, which keeps undo cheap.
pub type Archive {
  pub readonly boxes: List<Frozen<RecordsBox>> = [],
  pub rates: Rates = Rates {},
  // The day on which the plan's slips were first printed, if they're out.
  pub readonly slips_out_since: Date? = none,
}
  // While slips are out, no move is added to the plan, taken from it or changed.
  claim every pub method except [finish_repacking] {
    if old @slips_out_since is not none {
      every id: Text, from: Text, to: Text {
        planned_count(@boxes, id, from, to) == planned_count(old @boxes, id, from, to)
      }
    }
  }

  // Only finishing or cancelling them brings them in.
  claim every pub method except [finish_repacking, cancel_slips, mark_printed] {
    @slips_out_since == old @slips_out_since
  }

// A box and its planned contents, which nothing has checked yet.
pub data Listing { label: Text, capacity: Millimetres, folders: List<Folder> = [] }

pub type Refusal =
  | blank_name
  | box_exists(Text)
  | differs_in_case(label: Text, existing: Text)
  | folder_exists(Text)
  | unknown_box(Text)
  | too_full(label: Text, excess: Int)
  | too_full_now(label: Text, excess: Int)
  | on_hold(Text)
  | being_moved(Text)
  | awaiting_event(Text)
  | not_expired(id: Text, expiry: Date)
  | slips_out(since: Date)
  | no_slips_out
  | named_on_slips(Text)
  | slips_without_moves
  | not_vacant(Text)
  | mixed(Text)
  | stale_quote
  | no_saving

pub Refusal is Shown {
  fn text(self) -> Text {
    match self {
      :blank_name => "Every box needs a label, and every folder needs an id."
      :box_exists(label) => "There's already a box {label}."
      :differs_in_case(label, existing) =>
        "There's already a box {existing}, and {label} differs from it only in case."
      :folder_exists(id) => "There's already a folder {id}."
      :unknown_box(label) => "There's no box {label}."
      :too_full(label, excess) => "That's {excess} mm more than fits in {label}."
      :too_full_now(label, excess) =>
        "That's {excess} mm more than fits in {label} until it's repacked."
      :on_hold(id) => "{id} is on legal hold."
      :being_moved(id) => "{id} has a planned move. Finish it or take it back first."
      :awaiting_event(id) => "{id} is awaiting its starting event."
      :not_expired(id, expiry) => "{id} has to be kept until {expiry}."
      :slips_out(since) => "The plan can't change while its slips are out, as they have been since {since}. Finish or cancel them first."
      :no_slips_out => "No slips are out, since this plan hasn't been printed."
      :named_on_slips(id) => "{id} is on the slips that are out, so its id can't change yet."
      :slips_without_moves => "Slips are out, but no moves are planned."
      :not_vacant(label) => "{label} isn't empty, both as shelved and as planned."
      :mixed(label) => "{label} would have a held or awaiting folder with a dated one."
      :stale_quote => "The gathering no longer saves what was quoted."
      :no_saving => "The gathering doesn't save more than its fees."
    }
  }
}

fn packed(label: Str, capacity: Millimetres, folders: [Folder], shelved_count: Size) -> RecordsBox {
  RecordsBox.new(label, capacity, folders, shelved_count)
    else fail Refusal.too_full(label, boxes.thickness(folders) - capacity)
}

pub fn Archive.empty() -> Archive { Archive {} }

spec fn is_as_listed(box: RecordsBox, listing: Listing) -> Bool {
  box.label == listing.label and box.capacity == listing.capacity and box.folders == listing.folders
}

// Labels may differ only in case here, since a saved archive that has such a pair has to open.
pub fn Archive.new(listings: [Listing], rates: Rates, slips_out_since: Date? = none) -> Archive {
  claim if succeeds {
    result.rates == rates
      and result.slips_out_since == slips_out_since
      and result.boxes.size == listings.size
      and every at, listing in listings { is_as_listed(result.boxes[at], listing) }
  }

  var shelved_counts = Map<Text, Size>(), ids = Set<Text>()
  for listing in listings {
    if listing.label.is_blank() { fail Refusal.blank_name }
    if shelved_counts.has(listing.label) { fail Refusal.box_exists(listing.label) }
    shelved_counts[listing.label] = 0
  }

  for listing in listings {
    for item in listing.folders {
      if item.id.is_blank() { fail Refusal.blank_name }
      if ids.has(item.id) { fail Refusal.folder_exists(item.id) }
      ids.add(item.id)
      edit count = shelved_counts.get(item.home) else fail Refusal.unknown_box(item.home)
      count += 1
    }
  }

  var archive = Archive { rates, slips_out_since }
  for listing in listings {
    box = packed(listing.label, listing.capacity, listing.folders, shelved_counts[listing.label])
    archive.boxes.push(Frozen.of(box))
  }

  if slips_out_since is not none and not archive.boxes.any(box => box.needs_repacking()) {
    fail Refusal.slips_without_moves
  }

  archive
}

pub fn Archive.listings(self) -> List<Listing> {
  claim result.size == @boxes.size and every at, box in @boxes { is_as_listed(box, result[at]) }

  @boxes.map(box => Listing { label: box.label, capacity: box.capacity, folders: box.folders })
}

fn Archive.check_new_id(self, id: Str) {
  if id.is_blank() { fail Refusal.blank_name }
  if @boxes.any(box => box.folders.any(item => item.id == id)) { fail Refusal.folder_exists(id) }
}

// Returns how much paper is in this box now, wherever the plan would put it.
fn Archive.shelved_thickness(self, label: Str) -> Int {
  @boxes.sum(box => box.folders.sum(item => if item.home == label { item.thickness } else { 0 }))
}

// A folder that has left only on paper still takes up its room.
fn Archive.check_room_now(self, label: Str, capacity: Millimetres, added: Int) {
  excess = @shelved_thickness(label) + added - capacity
  if excess > 0 { fail Refusal.too_full_now(label, excess) }
}

// The rates, the other boxes and this box's label are all as they were.
spec fn changes_only(at: Int, before: Archive, after: Archive) -> Bool {
  after.rates == before.rates
    and after.boxes.size == before.boxes.size
    and every other_at, box in before.boxes {
      if other_at == at { after.boxes[at].label == box.label } else { after.boxes[other_at] == box }
    }
}

pub fn Archive.add_box(edit self, label: Str, capacity: Millimetres) {
  // A label is free just when no box has it, in any case.
  claim succeeds
    == (not label.is_blank()
      and every box in old @boxes { not box.label.bytes.equals_no_case_ascii(label) })
  claim if fails { self == old self }
  claim if succeeds {
    @rates == old @rates
      and @boxes.last() is some(added)
      and @boxes[..@boxes.size - 1] == old @boxes
      and added.label == label
      and added.capacity == capacity
      and added.folders.is_empty()
  }

  if label.is_blank() { fail Refusal.blank_name }
  if @boxes.first_where(box => clash(box.label, label)) is some(alike) {
    if @boxes.any(box => box.label == label) { fail Refusal.box_exists(label) }
    fail Refusal.differs_in_case(label, alike.label)
  }

  @boxes.push(Frozen.of(packed(label, capacity, [], 0)))
}

pub fn Archive.resize_box(edit self, at: Size, capacity: Millimetres) {
  claim if fails { self == old self }
  claim changes_only(at, old self, self) and @boxes[at].folders == (old @boxes)[at].folders
  claim if succeeds { @boxes[at].capacity == capacity }
  claim if succeeds and capacity < (old @boxes)[at].capacity {
    (old self).shelved_thickness(@boxes[at].label) <= capacity
  }

  box = @boxes[at]
  resized = packed(box.label, capacity, box.folders, box.shelved_count)
  if capacity < box.capacity { @check_room_now(box.label, capacity, 0) }
  @boxes[at] = Frozen.of(resized)
}

// Adds a folder to the box that's its home.
pub fn Archive.add_folder(edit self, item: Folder) {
  claim if fails { self == old self }
  claim if succeeds {
    any at, box in old @boxes {
      box.label == item.home
        and changes_only(at, old self, self)
        and @boxes[at].capacity == box.capacity
        and @boxes[at].folders == box.folders + [item]
        and (old self).shelved_thickness(item.home) + item.thickness <= box.capacity
    }
  }

  @check_new_id(item.id)
  at = @boxes.find_where(box => box.label == item.home) else fail Refusal.unknown_box(item.home)
  box = @boxes[at]
  var folders = copy box.folders
  folders.push(item)
  filled = packed(box.label, box.capacity, folders, box.shelved_count + 1)
  @check_room_now(item.home, box.capacity, item.thickness)
  @boxes[at] = Frozen.of(filled)
}

// Replaces all of a folder's details but its home.
pub fn Archive.edit_folder(edit self, at: Size, slot: Size, details: Folder) {
  require at < @boxes.size and slot < @boxes[at].folders.size
  spec before = (old @boxes)[at]
  claim if fails { self == old self }
  claim changes_only(at, old self, self) and @boxes[at].capacity == before.capacity
  claim if succeeds {
    @boxes[at].folders
      == before.folders.with_item_at(slot, Folder { ..details, home: before.folders[slot].home })
  }

  box = @boxes[at]
  if details.id != box.folders[slot].id {
    @check_new_id(details.id)
    if @slips_out_since is not none and box.folders[slot].home != box.label {
      fail Refusal.named_on_slips(box.folders[slot].id)
    }
  }

  var folders = copy box.folders
  folders[slot] = Folder { ..details, home: box.folders[slot].home }
  edited = packed(box.label, box.capacity, folders, box.shelved_count)
  growth = details.thickness - box.folders[slot].thickness
  if growth > 0 {
    home = @boxes.first_where(other => other.label == folders[slot].home)
      else panic("a box is kept while it's a folder's home")
    @check_room_now(home.label, home.capacity, growth)
  }

  @boxes[at] = Frozen.of(edited)
}

// Removes a folder that was entered by mistake.
pub fn Archive.remove_folder(edit self, at: Size, slot: Size) {
  require at < @boxes.size and slot < @boxes[at].folders.size
  spec before = (old @boxes)[at]
  claim succeeds
    == (before.folders[slot].hold is none and before.folders[slot].home == before.label)
  claim if fails { self == old self }

  // No other folder goes with it, or in its place.
  claim changes_only(at, old self, self) and @boxes[at].capacity == before.capacity
  claim if succeeds { @boxes[at].folders == before.folders.without(slot) }

  box = @boxes[at]
  item = box.folders[slot]
  if item.hold is not none { fail Refusal.on_hold(item.id) }
  if item.home != box.label { fail Refusal.being_moved(item.id) }
  var folders = copy box.folders
  _ = folders.remove(slot)
  @boxes[at] = Frozen.of(packed(box.label, box.capacity, folders, box.shelved_count - 1))
}

// These are the bill's two parts, in sums that can't overflow.
pub spec fn storage_total(records: Archive, today: Date) -> Money {
  records.boxes.sum(box => billing.storage_cost(box, records.rates, today))
}

pub spec fn fee_total(records: Archive) -> Money {
  records.boxes.sum(box => billing.handling_fees(box, records.rates))
}

pub spec fn whole_bill(records: Archive, today: Date) -> Money {
  storage_total(records, today) + fee_total(records)
}

pub fn Archive.storage_cost(self, today: Date) -> Money {
  claim result == storage_total(self, today)

  @boxes.sum(box => billing.storage_cost(box, @rates, today))
}

pub fn Archive.handling_fees(self) -> Money {
  claim result == fee_total(self)

  @boxes.sum(box => billing.handling_fees(box, @rates))
}

// Returns what storage would cost if none of the planned moves were made.
pub fn Archive.shelved_storage_cost(self, today: Date) -> Money {
  var months_by_home = Map<Text, Int>()
  for box in @boxes {
    for item in box.folders {
      edit months = months_by_home.get_or_insert(item.home, 0)
      months = max(months, billing.months_left(item, @rates, today))
    }
  }

  @rates.monthly * months_by_home.values().sum()
}
