// Limits how far a connection's reading runs ahead of its answers.
//
// What's kept of the lines takes memory, and reading what's discarded takes time from those who are
// waiting. The two are limited apart, so that neither uses up the other's room.
import ./batch { Batch }

// Reading pauses at any of these.
const max_records = 500_000
const max_bytes_kept = 64 << 20
const max_bytes_discarded = 64 << 20

pub type ReadAhead {
  pub readonly records: Int = 0,          // that are waiting for an answer
  pub readonly bytes_kept: Int = 0,       // in those records, and in their batches' names
  pub readonly bytes_discarded: Int = 0,  // that answers have yet to make up for
}

pub fn ReadAhead.new() -> ReadAhead { ReadAhead {} }

// Whether another line may be read.
pub fn ReadAhead.has_room(self) -> Bool {
  @records < max_records and @bytes_kept < max_bytes_kept and @bytes_discarded < max_bytes_discarded
}

// Counts bytes that were read and not kept. The count starts again whenever nobody is waiting,
// since the earlier ones are then holding nobody up.
pub fn ReadAhead.discard(edit self, size: Int) {
  @bytes_discarded = size + if @records == 0 { 0 } else { @bytes_discarded }
}

// Counts a batch that has someone in it. The rest of its line is discarded.
pub fn ReadAhead.keep(edit self, batch: Batch, line_size: Size) {
  names_size = batch.employer.size + batch.name.size
  kept = names_size + batch.employees.sum(employee => employee.record.size)
  @discard(line_size - kept)
  @records += batch.employees.size
  @bytes_kept += kept
}

// Counts one record as answered. That frees some bytes, and its effort makes up for as many
// discarded ones.
pub fn ReadAhead.release(edit self, bytes_freed: Int, effort: Int) {
  @records -= 1
  @bytes_kept -= bytes_freed
  @bytes_discarded = max(@bytes_discarded - effort, 0)
}
