// Taking a box off the books once it has been destroyed.
part of archive

// This is the law's side of things, in terms of a folder's own details.
spec fn may_be_shredded(item: Folder, today: Date) -> Bool {
  item.hold is none
    and item.event_date is some(start)
    and start <= today
    and folder.period_end(start, item.retention) <= today
}

// Returns why this box can't be destroyed today, or none if it can.
pub fn Archive.obstacle(self, at: Size, today: Date) -> Refusal? {
  require at < @boxes.size

  box = @boxes[at]
  for other_at, other in @boxes {
    invariant every done in 0..other_at {
      every item in @boxes[done].folders { (done == at) == (item.home == box.label) }
    }

    moving = other.folders.first_where(item => (other_at == at) != (item.home == box.label))
    if moving is some(item) { return :being_moved(item.id) }
  }

  if box.folders.first_where(item => item.hold is not none) is some(item) {
    return :on_hold(item.id)
  }

  for item in box.folders {
    expiry = item.expiry(today) else return :awaiting_event(item.id)
    if today < expiry { return :not_expired(item.id, expiry) }
  }

  none
}

// Returns true if the folder's paper is in this box now, or is meant to be.
spec fn is_bound_to(records: Archive, at: Size, other_at: Int, item: Folder) -> Bool {
  other_at == at or item.home == records.boxes[at].label
}

pub fn Archive.destroy_box(edit self, at: Size, today: Date) {
  require at < @boxes.size

  // Nothing is destroyed early or on hold, even if it has left the box on paper.
  claim if succeeds {
    every other_at, other in old @boxes {
      every item in other.folders {
        if is_bound_to(old self, at, other_at, item) {
          other_at == at and may_be_shredded(item, today)
        }
      }
    }
  }

  // A box that has wholly expired, and that no move involves, can be destroyed.
  claim succeeds or any other_at, other in old @boxes {
    any item in other.folders {
      is_bound_to(old self, at, other_at, item)
        and not (other_at == at and item.home == other.label and may_be_shredded(item, today))
    }
  }

  claim @boxes == if succeeds { (old @boxes)[..at] + (old @boxes)[at + 1..] } else { old @boxes }
  claim @rates == old @rates

  if @obstacle(at, today) is some(refusal) { fail refusal }
  _ = @boxes.remove(at)
}
