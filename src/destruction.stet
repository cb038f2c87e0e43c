// Taking boxes off the books once they have been destroyed.
part of archive

// This is the law's side of things, in terms of a folder's own details.
spec fn may_be_shredded(item: Folder, today: Date) -> Bool {
  item.hold is none
    and item.event_date is some(start)
    and start <= today
    and folder.period_end(start, item.retention) <= today
}

// Returns why one of the box's planned folders has to be kept, or none if they've all expired.
fn reason_to_keep(box: RecordsBox, today: Date) -> Refusal? {
  if box.folders.first_where(item => item.hold is not none) is some(item) {
    return :on_hold(item.id)
  }

  for item in box.folders {
    expiry = item.expiry(today) else return :awaiting_event(item.id)
    if today < expiry { return :not_expired(item.id, expiry) }
  }

  none
}

// Returns why this box can't be destroyed today, or none if it can.
pub fn Archive.obstacle(self, at: Size, today: Date) -> Refusal? {
  require at < @boxes.size

  box = @boxes[at]
  for other_at, other in @boxes {
    invariant every done in 0..other_at {
      every item in @boxes[done].folders { (done == at) == (item.home == box.label) }
    }

    moving = other.folders.first_where(item => (other_at == at) != (item.home == box.label))
    if moving is some(item) { return :being_moved(item.id) }
  }

  reason_to_keep(box, today)
}

// Returns true if the folder's paper is in this box now, or is meant to be.
spec fn is_bound_to(records: Archive, at: Size, other_at: Int, item: Folder) -> Bool {
  other_at == at or item.home == records.boxes[at].label
}

pub fn Archive.destroy_box(edit self, at: Size, today: Date) {
  require at < @boxes.size

  // Nothing is destroyed early or on hold, even if it has left the box on paper.
  claim if succeeds {
    every other_at, other in old @boxes {
      every item in other.folders {
        if is_bound_to(old self, at, other_at, item) {
          other_at == at and may_be_shredded(item, today)
        }
      }
    }
  }

  // A box that has wholly expired, and that no move involves, can be destroyed.
  claim succeeds or any other_at, other in old @boxes {
    any item in other.folders {
      is_bound_to(old self, at, other_at, item)
        and not (other_at == at and item.home == other.label and may_be_shredded(item, today))
    }
  }

  claim @boxes == if succeeds { (old @boxes)[..at] + (old @boxes)[at + 1..] } else { old @boxes }
  claim @rates == old @rates

  if @obstacle(at, today) is some(refusal) { fail refusal }
  _ = @boxes.remove(at)
}

// No planned move goes into or out of the box that has this label.
spec fn is_undisturbed(all_boxes: [Frozen<RecordsBox>], label: Text) -> Bool {
  every box in all_boxes {
    every item in box.folders { (box.label == label) == (item.home == label) }
  }
}

fn Archive.labels_to_repack(self) -> Set<Text> {
  claim every label: Text { result.has(label) != is_undisturbed(@boxes, label) }

  var labels = Set<Text>()
  for box in @boxes {
    for item in box.folders {
      if item.home == box.label { continue }
      labels.add(item.home)
      labels.add(box.label)
    }
  }

  labels
}

// Returns the boxes whose dates have come, and that no planned move involves.
pub fn Archive.due_boxes(self, today: Date) -> List<Frozen<RecordsBox>> {
  claim result == @boxes.filter(
    box => box.folders.size > 0
      and is_undisturbed(@boxes, box.label)
      and every item in box.folders { may_be_shredded(item, today) }
  )

  to_repack = @labels_to_repack()
  @boxes.filter(box => box.is_due(today) and not to_repack.has(box.label))
}

// Removes all of the boxes that have these labels, or none. Calling `destroy_box` for each would
// search the whole archive each time.
pub fn Archive.destroy_boxes(edit self, labels: Set<Text>, today: Date) {
  // It's accepted just when each of them has wholly expired, and no move involves it.
  claim succeeds == every box in old @boxes {
    every item in box.folders {
      if labels.has(box.label) or labels.has(item.home) {
        item.home == box.label and may_be_shredded(item, today)
      }
    }
  }

  // Just those boxes go, and the others stay as they were, in their order.
  claim @boxes
    == if succeeds { (old @boxes).filter(box => not labels.has(box.label)) } else { old @boxes }
  claim @rates == old @rates

  // The harm that mustn't happen: a folder that has to be kept is shredded, or drops off the books.
  claim if succeeds {
    every box in old @boxes {
      every item in box.folders {
        may_be_shredded(item, today) or (not labels.has(item.home) and @boxes.has(box))
      }
    }
  }

  for box in @boxes {
    is_going = labels.has(box.label)
    moving = box.folders.first_where(
      item => item.home != box.label and (is_going or labels.has(item.home))
    )
    if moving is some(item) { fail Refusal.being_moved(item.id) }
    if is_going and reason_to_keep(box, today) is some(refusal) { fail refusal }
  }

  @boxes.retain(box => not labels.has(box.label))
}
