// Filling empty or new boxes with folders from many others, as one change that has to pay.
part of archive

// The folders that have these ids, in the box at this position.
pub data Pick { from: Size, ids: Set<Text> }

pub type Target = empty_box(Size) | new_box(label: Text, capacity: Millimetres)

pub data Filling { target: Target, picks: List<Pick> }

pub data Gathering { fillings: List<Filling>, quote: Quote }

pub fn Archive.picked(self, pick: Pick) -> List<Folder> {
  @boxes[pick.from].folders.filter(item => pick.ids.has(item.id))
}

// No folder that's on hold or awaiting its event is with one that has a date.
spec fn is_unmixed(folders: [Folder], today: Date) -> Bool {
  (every item in folders { item.hold is none and not item.is_awaiting_event(today) })
    or every item in folders { item.hold is not none or item.is_awaiting_event(today) }
}

spec fn has_only_from(folders: [Folder], earlier: [Folder]) -> Bool {
  every item in folders { earlier.has(item) }
}

// A box that was empty both as shelved and as planned, or is new, has folders of just one kind, and
// every other box has been given nothing.
spec fn fills_only_empty_boxes(before: Archive, after: Archive, today: Date) -> Bool {
  after.boxes.size >= before.boxes.size and every at, box in after.boxes {
    if at >= before.boxes.size
        or (before.boxes[at].shelved_count == 0 and before.boxes[at].folders.size == 0) {
      is_unmixed(box.folders, today)
    } else {
      has_only_from(box.folders, before.boxes[at].folders)
    }
  }
}

fn Archive.take_out(edit self, pick: Pick) -> List<Folder> {
  claim @rates == old @rates and @slips_out_since == old @slips_out_since
  claim @boxes.size == (old @boxes).size
  claim every at, box in @boxes { has_only_from(box.folders, (old @boxes)[at].folders) }
  claim if succeeds {
    every wanted: Folder {
      copies(self, wanted) + result.count(item => item == wanted) == copies(old self, wanted)
    }
  }

  source = @boxes[pick.from]
  leaving = @picked(pick)
  staying = source.folders.filter(item => not pick.ids.has(item.id))
  prove every wanted: Folder {
    leaving.count(item => item == wanted) + staying.count(item => item == wanted)
      == source.folders.count(item => item == wanted)
  }

  @boxes[pick.from] =
    Frozen.of(packed(source.label, source.capacity, staying, source.shelved_count))
  leaving
}

// Each box is packed just once, which is far quicker than a move for each pick.
fn Archive.fill(edit self, to: Size, picks: [Pick], today: Date) {
  claim @rates == old @rates and @slips_out_since == old @slips_out_since
  claim @boxes.size == (old @boxes).size
  claim if succeeds {
    every wanted: Folder { copies(self, wanted) == copies(old self, wanted) }
  }

  claim if succeeds {
    is_unmixed(@boxes[to].folders, today) and every at, box in @boxes {
      at == to or has_only_from(box.folders, (old @boxes)[at].folders)
    }
  }

  var arriving = List<Folder>()
  for pick in picks {
    invariant every at, box in @boxes { has_only_from(box.folders, (old @boxes)[at].folders) }
    invariant every wanted: Folder {
      copies(self, wanted) + arriving.count(item => item == wanted) == copies(old self, wanted)
    }

    arriving.append(@take_out(pick))
  }

  target = @boxes[to]
  if not target.is_vacant() { fail Refusal.not_vacant(target.label) }
  if boxes.has_undated(arriving, today) and not arriving.all(item => item.is_undated(today)) {
    fail Refusal.mixed(target.label)
  }

  @boxes[to] = Frozen.of(packed(target.label, target.capacity, arriving, 0))
}

// Returns the archive as the fillings would leave it.
fn Archive.filled(self, fillings: [Filling], today: Date) -> Archive {
  claim if succeeds {
    @slips_out_since is none
      and result.slips_out_since is none
      and result.rates == @rates
      and fills_only_empty_boxes(self, result, today)
      and every wanted: Folder { copies(result, wanted) == copies(self, wanted) }
  }

  @check_plan_can_change()
  var after = copy self
  for filling in fillings {
    match filling.target {
      :empty_box(at) => {
        if not @boxes[at].is_vacant() { fail Refusal.not_vacant(@boxes[at].label) }
        after.fill(at, filling.picks, today)
      }
      :new_box(label, capacity) => {
        after.add_box(label, capacity)
        after.fill(after.boxes.size - 1, filling.picks, today)
      }
    }
  }

  after
}

fn quote_between(before: Archive, after: Archive, today: Date) -> Quote {
  Quote {
    storage_saved: before.storage_cost(today) - after.storage_cost(today),
    fees: after.handling_fees() - before.handling_fees(),
  }
}

pub fn Archive.quote_gathering(self, take fillings: List<Filling>, today: Date) -> Gathering {
  quote = quote_between(self, @filled(fillings, today), today)
  Gathering { fillings, quote }
}

// Adds a gathering to the plan. It's priced again first, so that a stale quote can't mislead.
pub fn Archive.gather(edit self, gathering: Gathering, today: Date) {
  claim if fails { identical(self, old self) }
  claim if succeeds { old @slips_out_since is none }

  // At the same rates, the whole bill falls by just the quote, which is more than nothing.
  claim @rates == old @rates
  claim if succeeds {
    storage_total(old self, today) - storage_total(self, today) == gathering.quote.storage_saved
      and fee_total(self) - fee_total(old self) == gathering.quote.fees
      and whole_bill(self, today) < whole_bill(old self, today)
  }

  // No held or awaiting folder is put with a dated one, and no folder is lost, copied or altered.
  claim if succeeds { fills_only_empty_boxes(old self, self, today) }
  claim every item: Folder { copies(self, item) == copies(old self, item) }

  after = @filled(gathering.fillings, today)
  quote = quote_between(self, after, today)
  if quote != gathering.quote { fail Refusal.stale_quote }
  if quote.storage_saved <= quote.fees { fail Refusal.no_saving }
  self = after
}

// The harm that mustn't happen: a gathering leaves a box without the disposal date that it had,
// though the box still has folders.
pub proof fn gathering_keeps_dates(before: Archive, after: Archive, today: Date, at: Size) {
  require at < before.boxes.size
  claim if fills_only_empty_boxes(before, after, today)
      and boxes.disposal(before.boxes[at].folders, today) is :on(_) {
    after.boxes[at].folders.is_empty() or boxes.disposal(after.boxes[at].folders, today) is :on(_)
  }
}
