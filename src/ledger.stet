// Puts each day's figures together.
import ./census { Count }
import ./records { Record }
import ./units { Birds }

// What the grower says about the flock, apart from the daily records.
pub data Setup { placed: Birds }

pub data Entry { record: Record, count: Count }

pub fn build(setup: Setup, records: [Record]) -> List<Entry> {
  counts = census.count(setup.placed, records)
  List.filled_by(records.size, at => Entry { record: records[at], count: counts[at] })
}
