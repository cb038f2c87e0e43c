// Planning moves by hand, by suggestion and by a gathering, and showing their slips.
part of app

// Lists the other boxes for the selected folder, with the largest saving first.
pub fn App.choose_target(edit self) {
  some(Row { box: from, slot: some(slot) }) =
    @current_row() else return @refuse("Select a folder to move.")
  @records.check_plan_can_change() catch refusal { return @refuse("{refusal}") }
  if @records.boxes.size < 2 { return @refuse("There's no other box. Press b to add one.") }
  item = copy @records.boxes[from].folders[slot]
  var ranked = List<((Bool, Money), Move)>()
  for to in 0..@records.boxes.size {
    if to == from { continue }
    move = Move { from, to, ids: Set.of([item.id]) }
    rank: (Bool, Money) = if @records.quote(move, @today) is some(quote) {
      (false, -quote.net())
    } else {
      (true, 0)
    }

    ranked.push((rank, move))
  }

  ranked.sort_by(((rank, _)) => rank)
  @show(:targets(item, Frozen.of(ranked.map(((_, move)) => move))))
}

pub fn App.make_move(edit self, move: Move) {
  if @attempt(:move(move)) and @screen is :targets(_, _) { @show(:outline) }
}

pub fn App.accept_all(edit self) { _ = @attempt(:all_suggestions) }

pub fn App.begin_gathering(edit self) {
  @records.check_plan_can_change() catch refusal { return @refuse("{refusal}") }
  @form = Form.for_gathering(@records)
}

fn App.plan_gathering(edit self, terms: Terms) {
  @show(:outline)
  planned = gathering.plan(@records, terms, @today) catch refusal { return @refuse("{refusal}") }
  found = planned else return @refuse("No gathering was found that saves more than its fees.")
  @show(:gathering(terms, Frozen.of(Preview.new(@records, found, @today))))
}

pub fn App.accept_gathering(edit self, shown: Frozen<Preview>) {
  if @attempt(:gathering(shown)) { @show(:outline) }
}

pub fn App.show_slips(edit self) {
  lines = slips.all(@records, @today)
  if lines.is_empty() {
    return @refuse("No moves are planned, so there are no slips.")
  }

  @show(:slips(Frozen.of(lines)))
}
