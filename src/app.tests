// A clerk works at random for years, beside a warehouse that only knows what it's told to do.
import random { Rng }
import ./importing
import ./model
import ./samples { today }

// The paper itself, by id. Each folder's home is the box that it's really in.
type Warehouse = Map<Text, Folder>

type Job =
  | move
  | accept_all
  | gather
  | print
  | cancel
  | repack
  | destroy
  | destroy_due
  | remove
  | add
  | thicken
  | set_hold
  | resize
  | add_box
  | wait
  | undo

fn follow_slips(edit paper: Warehouse, lines: [Text]) {
  for line in lines {
    if line.words().list() is ["[", "]", id, "for", to, ..] { paper[id].home = to }
  }
}

fn shred(edit paper: Warehouse, label: Str, now: Date) {
  for _, item in paper {
    if item.home != label { continue }
    expect item.hold is none
    expect item.event_date is some(start)
      and start <= now
      and start.months_until(now) >= item.retention
  }

  paper.retain((_, item) => item.home != label)
}

fn App.fill_in(edit self, subject: Subject, values: [(Str, Str)]) -> Bool {
  @submit_with(Form.new(subject, @records), values)
}

// Types over some of a form's fields, and returns true if it was accepted.
fn App.submit_with(edit self, take form: Form, values: [(Str, Str)]) -> Bool {
  for (name, value) in values {
    edit field = form.fields.first_where(each => each.name == name) else panic("no field {name}")
    field.value = value
  }

  @form = form
  @submit_form()
  @form.take() is none
}

// Says yes, and returns true, if the program is willing to ask.
fn App.agree_to(edit self, question: Question) -> Bool {
  @ask(question)
  if @question is none { return false }
  @confirm(question)
  true
}

fn App.work_on_folder(edit self, job: Job, at: Size, edit paper: Warehouse, edit rng: Rng) {
  if @records.boxes[at].folders.is_empty() { return }
  slot = rng.below(@records.boxes[at].folders.size)
  id = copy @records.boxes[at].folders[slot].id
  match job {
    :move => {
      @go_to(Row { box: at, slot })
      @choose_target()
      if copy @screen is :targets(_, moves) and rng.choice(moves.value) is some(move) {
        @make_move(move)
      }
    }
    :remove => if @agree_to(:remove_folder(at, slot)) {
      expect paper.swap_remove(id) is some(item) and item.hold is none
    }
    :thicken => {
      thickness = rng.between(1, 6) * 10
      if @fill_in(:folder(at, slot), [("Thickness, mm", "{thickness}")]) {
        paper[id].thickness = thickness
      }
    }
    :set_hold => {
      paper[id].hold = if paper[id].hold is none { "subpoena" } else { none }
      expect @fill_in(:folder(at, slot), [("Legal hold", paper[id].hold else "")])
    }
    else => panic("that job isn't for a folder")
  }
}

fn App.work(
  edit self,
  job: Job,
  new_name: Str,
  edit paper: Warehouse,
  edit printed: List<Text>,
  edit rng: Rng,
) {
  // If no box is left, the job is to add one, which uses neither of these.
  at = rng.below(max(@records.boxes.size, 1))
  label: Text = @records.boxes.get(at)?.label else ""
  match job {
    :move | :remove | :thicken | :set_hold => @work_on_folder(job, at, edit paper, edit rng)
    :accept_all => @accept_all()
    :gather => {
      expect @submit_with(Form.for_gathering(@records), [
        ("New box's capacity, mm", "{rng.between(1, 20) * 10}"),
      ])
      :gathering(_, shown) = copy @screen else return
      before = model.bill(@records, @today)
      @accept_gathering(shown)
      expect before - model.bill(@records, @today) == shown.gathering.quote.net()
    }
    :print => {
      @show_slips()
      :slips(lines) = copy @screen else return
      @mark_printed()
      printed = copy lines.value
    }
    :cancel => _ = @agree_to(:cancel_slips)
    :repack => if @agree_to(:finish_repacking) { follow_slips(edit paper, printed) }
    :destroy => if @agree_to(:destroy_box(at)) { shred(edit paper, label, @today) }
    :destroy_due => {
      due = Batch.new(@records, @today)
      expect @agree_to(:destroy_batch(Frozen.of(due))) == (due.labels.size > 0)
      for each_label in due.labels { shred(edit paper, each_label, @today) }
    }
    :add => {
      item = samples.kept(new_name, label, 10, 30)
      values = [
        ("Id", new_name),
        ("Thickness, mm", "30"),
        ("Retention", "10"),
        ("Event's date", "2020-01-15"),
      ]
      if @fill_in(:new_folder(at), values) { paper[new_name] = item }
    }
    :resize => _ = @fill_in(:box(at), [("Capacity, mm", "{rng.between(1, 12) * 10}")])
    :add_box => expect @fill_in(:new_box, [("Label", new_name), ("Capacity, mm", "100")])
    :wait => @set_today(@today.plus_days(rng.below(4000)) else panic("that's in the calendar"))
    :undo => @undo()
  }

  @show(:outline)
}

fn App.expect_books_match(self, paper: Warehouse) {
  listed = @records.boxes.flat_map(box => copy box.folders)
  expect listed.sorted_by(item => item.id[..]) == paper.values().sorted_by(item => item.id[..])
  expect Archive.new(@records.listings(), @records.rates, @records.slips_out_since)
    == @records.value
  expect @overview.bill.planned + @overview.bill.fees == model.bill(@records, @today)
  expect @overview.suggestions == advice.suggestions(@records, @today)

  // This fails if the paper doesn't fit in the boxes that it's really in.
  var listings = @records.listings()
  for edit listing in listings {
    listing.folders = listed.filter(item => item.home == listing.label)
  }

  expect @overview.bill.shelved == model.bill(Archive.new(listings, @records.rates), @today)
}

test "the books always match the warehouse, and nothing is shredded early or on hold" {
  set_time_limit(120s)
  var rng = random.new(3)
  for _ in 0..200 {
    var clerk = App.new(samples.tangled(edit rng), today)
    var paper: Warehouse =
      Map.of(clerk.records.boxes.flat_map(box => copy box.folders), item => (item.id, item))
    var earlier = List<Warehouse>(), printed = List<Text>()
    for step in 0..50 {
      job: Job = if clerk.records.boxes.is_empty() {
        :add_box
      } else {
        Job.all[rng.below(Job.all.size)]
      }

      before = copy paper
      clerk.work(job, "N{step}", edit paper, edit printed, edit rng)

      // Only a change that's noted is saved, so the warehouse may not get ahead of that.
      if clerk.standing is :in_step {
        expect paper == before
      } else if job is :undo {
        paper = earlier.pop() else panic("there was nothing to undo")
      } else if job is :print {
        earlier.clear()
      } else {
        earlier.push(before)
      }

      clerk.note_save(none)
      clerk.expect_books_match(paper)
    }
  }
}

test "however a box is added, it's never one that's already there under another case" {
  // Only A to Z count, so é and É are different labels, and so are [ and {.
  names: [Str] = ["box-1", "Box-1", "BOX-1", "box-2", "BOX-2", "é-1", "É-1", "[-1", "\{-1"]
  (first, second) = (each(names), each(names))
  is_clash = first.upper_ascii() == second.upper_ascii()
  start = samples.archive_of(samples.full_boxes("ABC"))
  text = "{samples.headings}{first},100,N1,,100,1,,2020-01-15,\n"
  row = "{second},100,,,,,,,\n"
  var clerk = App.new(importing.with_rows(start, text), today)

  together = importing.with_rows(start, text + row) catch _ { copy clerk.records.value }
  apart = importing.with_rows(clerk.records, samples.headings + row) catch _ {
    copy clerk.records.value
  }

  expect together == apart and apart.boxes.size == if is_clash { 4 } else { 5 }

  expect clerk.submit_with(Form.for_gathering(clerk.records), [("First new label", second)])
  :gathering(_, shown) = copy clerk.screen else panic("a gathering pays")
  clerk.accept_gathering(shown)
  expect Set.of(clerk.records.boxes.map(box => box.label.upper_ascii())).size == 5
  expect (clerk.records.boxes[4].label == second) != is_clash

  clerk.undo()
  expect clerk.fill_in(:new_box, [("Label", second)]) != is_clash
}
