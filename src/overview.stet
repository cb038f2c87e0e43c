// The figures that take the whole archive to work out.
import time { Date }
import ./advice { Suggestion }
import ./archive { Archive }
import ./billing { Money }

pub data Bill {
  shelved: Money,
  planned: Money,
  fees: Money,
  is_estimate: Bool,
  is_saving_estimate: Bool,
}

// This is made once for each change, and not for each frame.
pub data Overview {
  bill: Bill,
  scale_months: Int,
  largest_capacity: Int,
  suggestions: List<Suggestion>,
}

pub fn Overview.new(records: Archive, today: Date) -> Overview {
  Overview {
    bill: Bill {
      shelved: records.shelved_storage_cost(today),
      planned: records.storage_cost(today),
      fees: records.handling_fees(),
      is_estimate: records.boxes.any(box => billing.is_estimate(box, today)),
      is_saving_estimate: records.boxes.any(
        box => box.needs_repacking() and billing.is_estimate(box, today)
      ),
    },
    suggestions: advice.suggestions(records, today),
    scale_months: records.boxes
        .map(box => billing.box_months(box.folders, records.rates, today))
        .max()
      else 0,
    largest_capacity: records.boxes.map(box => box.capacity).max() else 0,
  }
}
