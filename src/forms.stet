// The forms for folders, boxes, rates and a gathering: their fields, and what each does.
import ./archive { Archive }
import ./billing { Rates }
import ./entry { FolderFields, Invalid }
import ./gathering { Terms }

// What a form adds or edits. Boxes and folders are given by position.
pub type Subject = new_folder(Size) | folder(box: Size, slot: Size) | new_box | box(Size) | rates

// A gathering's form changes nothing. It only asks for the terms of a preview.
pub type Purpose = editing(Subject) | gathering

pub data Field { name: Text, value: Text, hint: Text = "" }

// `action` says what Enter does.
pub data Form {
  purpose: Purpose,
  title: Text,
  action: Text,
  fields: List<Field>,
  problem: Text = "",
}

fn folder_fields(typed: FolderFields) -> List<Field> {
  [
    Field { name: "Id", value: typed.id },
    Field { name: "Title", value: typed.title },
    Field { name: "Thickness, mm", value: typed.thickness },
    Field { name: "Retention", value: typed.retention, hint: "7 years, or 25 months" },
    Field { name: "Starting event", value: typed.event, hint: "such as account closed" },
    Field {
      name: "Event's date",
      value: typed.event_date,
      hint: "2024-03-31, or blank if awaited",
    },
    Field { name: "Legal hold", value: typed.hold, hint: "the reason, or blank for none" },
  ]
}

pub fn Form.new(subject: Subject, records: Archive) -> Form {
  (title, fields): (Text, List<Field>) = match subject {
    :new_folder(at) => ("New folder in {records.boxes[at].label}", folder_fields(FolderFields {}))
    :folder(at, slot) => ("Folder", folder_fields(FolderFields.of(records.boxes[at].folders[slot])))
    :new_box => (
      "New box",
      [
        Field { name: "Label", value: "" },
        Field {
          name: "Capacity, mm",
          value: if records.boxes.last() is some(box) { "{box.capacity}" } else { "" },
        },
      ],
    )
    :box(at) => (
      "Box {records.boxes[at].label}",
      [Field { name: "Capacity, mm", value: "{records.boxes[at].capacity}" }],
    )
    :rates => (
      "Rates",
      [
        Field { name: "Storage, $ a box a month", value: "{records.rates.monthly}" },
        Field { name: "Fee, $ a box opened", value: "{records.rates.box_fee}" },
        Field { name: "Fee, $ a folder moved", value: "{records.rates.folder_fee}" },
        Field { name: "Years a hold or wait lasts", value: "{records.rates.wait_years}" },
      ],
    )
  }

  Form { purpose: :editing(subject), title, action: "save", fields }
}

pub fn Form.for_gathering(records: Archive) -> Form {
  capacity = if gathering.commonest_capacity(records) is some(size) { "{size}" } else { "" }
  Form {
    purpose: :gathering,
    title: "Gather folders into new boxes",
    action: "preview",
    fields: [
      Field { name: "New box's capacity, mm", value: capacity },
      Field { name: "First new label", value: "G-1" },
      Field { name: "Most boxes to take from", value: "", hint: "blank for no limit" },
    ],
  }
}

fn Form.value(self, at: Size) -> Str { @fields[at].value }

fn Form.typed_folder(self) -> FolderFields {
  FolderFields {
    id: @value(0),
    title: @value(1),
    thickness: @value(2),
    retention: @value(3),
    event: @value(4),
    event_date: @value(5),
    hold: @value(6),
  }
}

pub fn Form.typed_terms(self) -> Terms {
  Terms {
    capacity: entry.millimetres("capacity", @value(0)),
    labels: entry.first_label(@value(1)),
    limit: entry.box_limit(@value(2)),
  }
}

// Makes the change that's been typed, and returns a description of it.
pub fn Form.apply(self, subject: Subject, edit records: Archive) -> Text {
  match subject {
    :new_folder(at) => {
      item = @typed_folder().read(records.boxes[at].label)
      records.add_folder(item)
      "Added {item.id} to {item.home}"
    }
    :folder(at, slot) => {
      item = @typed_folder().read(records.boxes[at].folders[slot].home)
      was_held = records.boxes[at].folders[slot].hold is not none
      records.edit_folder(at, slot, item)
      match (was_held, item.hold is not none) {
        (false, true) => "Put {item.id} on legal hold"
        (true, false) => "Lifted the legal hold on {item.id}"
        else => "Edited {item.id}"
      }
    }
    :new_box => {
      label = entry.name(@value(0))
      records.add_box(label, entry.millimetres("capacity", @value(1)))
      "Added box {label}"
    }
    :box(at) => {
      records.resize_box(at, entry.millimetres("capacity", @value(0)))
      "Changed the capacity of {records.boxes[at].label}"
    }
    :rates => {
      records.rates = Rates {
        monthly: entry.price("storage rate", @value(0)),
        box_fee: entry.price("fee for a box", @value(1)),
        folder_fee: entry.price("fee for a folder", @value(2)),
        wait_years: entry.wait_years(@value(3)),
      }

      "Changed the rates"
    }
  }
}
