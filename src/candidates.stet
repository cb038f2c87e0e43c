// A box's folders as the searches for suggestions and for a gathering see them.
import time { Date }
import ./billing { Rates }
import ./boxes { RecordsBox }

// A folder that might be moved. `months` counts the monthly charges that are left for it.
pub data Candidate { slot: Size, months: Int, thickness: Int, is_at_home: Bool, is_undated: Bool }

pub fn longest_first(box: RecordsBox, rates: Rates, today: Date) -> List<Candidate> {
  var found = List<Candidate>()
  for slot, item in box.folders {
    months = billing.months_left(item, rates, today)
    found.push(Candidate {
      slot,
      months,
      thickness: item.thickness,
      is_at_home: item.home == box.label,
      is_undated: item.is_undated(today),
    })
  }

  found.sort_by(candidate => -candidate.months)
  found
}
