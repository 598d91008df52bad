// The evaluations that have arrived from one phone, all of them from its newest snapshot.
import ./record { Number }
import ./sketch { Evaluations, Point }
import ./wire { Batch, Request, Snapshot }

pub type Collection {
  pub readonly snapshot: Snapshot = 0,
  pub readonly evaluations: Evaluations = Map(),
  next_point: Point = 0,  // Just past every point that has arrived.
}

pub fn Collection.new() -> Collection { Collection {} }

// These say that evaluations are what a phone with this ledger would send for the snapshot.
pub spec fn Collection.is_true_of(self, ledger: [Number]) -> Bool {
  @snapshot <= ledger.size
    and every point, value in @evaluations { value == sketch.value_at(ledger[..@snapshot], point) }
}

pub spec fn is_batch_true_of(batch: Batch, ledger: [Number]) -> Bool {
  batch.snapshot <= ledger.size and every at, value in batch.values {
    value == sketch.value_at(ledger[..batch.snapshot], batch.first +% u32.wrap(at))
  }
}

// A text may arrive, or be solved, long after its sender's ledger has grown.
pub proof fn batch_stays_true(batch: Batch, ledger: [Number], later: [Number]) {
  about is_batch_true_of(batch, ledger), is_batch_true_of(batch, later)
  claim if is_batch_true_of(batch, ledger) and later.starts_with(ledger) {
    is_batch_true_of(batch, later)
  }
}

pub proof fn Collection.stays_true(self, ledger: [Number], later: [Number]) {
  claim if @is_true_of(ledger) and later.starts_with(ledger) { @is_true_of(later) }
}

// Whether each of the batch's values is here, under its own snapshot and point. A batch that's long
// enough to use a point twice is let off.
pub spec fn Collection.has(self, batch: Batch) -> Bool {
  @snapshot == batch.snapshot
    and if batch.values.size <= 1 << 32 {
      every at, value in batch.values { @evaluations.get(batch.first +% u32.wrap(at)) == value }
    }
}

// A newer snapshot replaces what was collected, and an older one is ignored.
pub fn Collection.add(edit self, batch: Batch) {
  claim @snapshot == max(old @snapshot, batch.snapshot)
  claim if batch.snapshot < old @snapshot { identical(self, old self) } else { @has(batch) }
  claim if batch.snapshot == old @snapshot {
    every point, _ in old @evaluations { @evaluations.has(point) }
  }

  // Whichever snapshots the batches come from, what's collected describes a single one.
  claim every ledger: List<Number> {
    if (old self).is_true_of(ledger) and is_batch_true_of(batch, ledger) { @is_true_of(ledger) }
  }

  if batch.snapshot < @snapshot { return }
  if batch.snapshot > @snapshot { self = Collection { snapshot: batch.snapshot } }
  for at, value in batch.values { @evaluations[batch.first +% u32.wrap(at)] = value }
  @next_point = max(@next_point, batch.first +% u32.wrap(batch.values.size))
}

// Returns the snapshot's whole list, or none if these evaluations aren't enough to be sure of it.
//
// Every landing since the snapshot was taken looks like a difference. So we also try our own
// snapshot of the same size, which differs from theirs by twice what was missed, at most.
pub fn Collection.solve(self, ours: [Number]) -> List<Number>? {
  // Either way, it's a solution that passed its spare checks.
  claim result == sketch.solve(ours, @snapshot, @evaluations)
    or @snapshot < ours.size and result == sketch.solve(ours[..@snapshot], @snapshot, @evaluations)

  theirs = sketch.solve(ours, @snapshot, @evaluations)
  if theirs is not none or ours.size <= @snapshot { return theirs }
  sketch.solve(ours[..@snapshot], @snapshot, @evaluations)
}

// Says what to ask for when these evaluations weren't enough. Returns none if they should have been
// enough for any list, which means that one of them is wrong.
//
// Lost evaluations are never asked for again, since new ones are just as good. Growing by half
// keeps down both the number of requests and the evaluations that turn out not to be needed.
pub fn Collection.request(self, our_size: Size, per_text: Size) -> Request? {
  require per_text > 0

  have = @evaluations.size

  // If our list is the longer, the gap says nothing, since it may all have been landed since.
  at_least = sketch.evaluations_for(max(@snapshot - our_size, 0))
  at_most = sketch.evaluations_for(@snapshot)
  if have >= at_most { return none }

  wanted = min(max(at_least, have + have / 2 + 1), at_most)

  // A request for more than fits is made up by the next one.
  count = u32.of((wanted - have).round_up(per_text)) else u32.max_value()
  Request { snapshot: @snapshot, first: @next_point, count }
}
