// Filling empty or new boxes with folders from many others, as one change that has to pay.
part of archive

// The folders that have these ids, in the box at this position.
pub data Pick { from: Size, ids: Set<Text> }

pub type Target = empty_box(Size) | new_box(label: Text, capacity: Millimetres)

pub data Filling { target: Target, picks: List<Pick> }

pub data Gathering { fillings: List<Filling>, quote: Quote }

pub fn Archive.picked(self, pick: Pick) -> List<Folder> {
  @boxes[pick.from].folders.filter(item => pick.ids.has(item.id))
}

fn Archive.take_out(edit self, pick: Pick) -> List<Folder> {
  source = @boxes[pick.from]
  leaving = @picked(pick)
  staying = source.folders.filter(item => not pick.ids.has(item.id))
  @boxes[pick.from] =
    Frozen.of(packed(source.label, source.capacity, staying, source.shelved_count))
  leaving
}

// Each box is packed just once, which is far quicker than a move for each pick.
fn Archive.fill(edit self, to: Size, picks: [Pick], today: Date) {
  var arriving = List<Folder>()
  for pick in picks { arriving.append(@take_out(pick)) }

  target = @boxes[to]
  if not target.is_vacant() { fail Refusal.not_vacant(target.label) }
  if arriving.any(item => item.expiry(today) is none)
      and arriving.any(item => item.expiry(today) is not none) {
    fail Refusal.mixed(target.label)
  }

  @boxes[to] = Frozen.of(packed(target.label, target.capacity, arriving, 0))
}

// Returns the archive as the fillings would leave it.
fn Archive.filled(self, fillings: [Filling], today: Date) -> Archive {
  @check_plan_can_change()
  var after = copy self
  for filling in fillings {
    match filling.target {
      :empty_box(at) => {
        if not @boxes[at].is_vacant() { fail Refusal.not_vacant(@boxes[at].label) }
        after.fill(at, filling.picks, today)
      }
      :new_box(label, capacity) => {
        after.add_box(label, capacity)
        after.fill(after.boxes.size - 1, filling.picks, today)
      }
    }
  }

  after
}

fn quote_between(before: Archive, after: Archive, today: Date) -> Quote {
  Quote {
    storage_saved: before.storage_cost(today) - after.storage_cost(today),
    fees: after.handling_fees() - before.handling_fees(),
  }
}

pub fn Archive.quote_gathering(self, take fillings: List<Filling>, today: Date) -> Gathering {
  quote = quote_between(self, @filled(fillings, today), today)
  Gathering { fillings, quote }
}

// Adds a gathering to the plan. It's priced again first, so that a stale quote can't mislead.
pub fn Archive.gather(edit self, gathering: Gathering, today: Date) {
  after = @filled(gathering.fillings, today)
  quote = quote_between(self, after, today)
  if quote != gathering.quote { fail Refusal.stale_quote }
  if quote.storage_saved <= quote.fees { fail Refusal.no_saving }
  self = after
}
