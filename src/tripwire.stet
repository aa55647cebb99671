// Shows that a recording has gone further than a record of progress says.
//
// Each record names the first byte of old audio that a later round will change. Rounds write in a
// fixed order, so while that byte has its old value, no later round has changed any. A checksum of
// all the old audio would show as much, but would double what a run reads.
//
// A `Search` finds a tripwire, which stays in each record until its round has been written. So a
// record has at most one for the round that's writing, and one for a later one. --resume asks
// `is_any_tripped`, and then passes the ones that it found to `trip_first`.
import io
import ./job { Job }
import ./plan { Plan, Transfer }
import ./reader { Parked, Reader }
import ./rounds { Round }
import ./steps { Step }

// Unless it's in a silence, a transfer changes one of its first few bytes. So the parts that are
// compared start small, and then double.
const first_part_size = 64
const max_part_size = 512 << 10

pub data Tripwire { at: Size, old_byte: u8, new_byte: u8 }

// Returns the round that changes the byte.
fn Tripwire.round(self, plan: Plan) -> Round { plan.parking.round_of[@at / plan.block_size] }

fn Tripwire.is_intact(self, recording: io.File) -> Bool {
  recording.read_exact(@at, 1) is some([byte]) and byte == @old_byte
}

// Whether a later step than this one has changed the recording.
pub fn is_any_tripped(wires: [Tripwire], recording: io.File, plan: Plan, step: Step) -> Bool {
  begun = steps.rounds_begun(plan, step)
  wires.any(wire => wire.round(plan) > begun and not wire.is_intact(recording))
}

// A power cut can keep any of a round's writes and lose the rest. So a tripwire that an earlier run
// left, which may be in a backup of the spill file, reaches the disk first. Doing that for all
// would slow every round.
pub fn trip_first(inherited: [Tripwire], recording: io.File, writes: [Transfer]) {
  for wire in inherited {
    if writes.any(write => write.to <= wire.at < write.to + write.size) {
      recording.write_at(wire.at, [wire.new_byte])
      recording.sync()
    }
  }
}

// Returns those for the record that a spill file starts with.
pub fn for_first_record(recording: io.File, job: Job) -> List<Tripwire> {
  // The run hasn't begun, so a changed clip is left for `Job.check_sources` to refuse.
  var source = Reader(recording, job, on_clip_change: :carry_on)
  var search = Search(recording, job.plan)
  search.for_step(:reserve, [], edit source, :nothing)
}

pub type Search {
  recording: read io.File,
  plan: read Plan,
  has_more_changes: Bool = true,  // Until it finds none.
  old_bytes: List<u8> = [],
  new_bytes: List<u8> = [],
}

pub fn Search.new(recording: io.File, plan: Plan) -> Search { Search { recording, plan } }

// Returns those for this step's record, given those in the record before.
pub fn Search.for_step(
  edit self,
  step: Step,
  recorded: [Tripwire],
  edit source: Reader,
  parked: Parked,
) -> List<Tripwire> {
  (done, begun) = (steps.rounds_done(@plan, step), steps.rounds_begun(@plan, step))
  var wires = recorded.filter(wire => wire.round(@plan) > done)
  if @has_more_changes and wires.all(wire => wire.round(@plan) <= begun) {
    if @find_after(begun, edit source, parked) is some(wire) {
      wires.push(wire)
    } else {
      @has_more_changes = false
    }
  }

  wires
}

// The round has to have parked its blocks, and the next one mustn't have.
fn Search.find_after(edit self, round: Round, edit source: Reader, parked: Parked) -> Tripwire? {
  for later in round + 1..=@plan.round_count() {
    for transfer in @plan.preview(later, round) {
      if @first_change(transfer, round, edit source, parked) is some(wire) { return wire }
    }
  }

  none
}

fn Search.first_change(
  edit self,
  transfer: Transfer,
  round: Round,
  edit source: Reader,
  parked: Parked,
) -> Tripwire? {
  overlap = min(transfer.size, @plan.old_size - transfer.to)
  var done = 0
  while done < overlap {
    part = transfer.part(done, min(overlap - done, done.clamp(first_part_size, max_part_size)))
    @new_bytes.grow_to(part.size, 0)
    @old_bytes.grow_to(part.size, 0)
    source.fetch(part, round, parked, edit @new_bytes[..part.size])
    reader.read_fully(@recording, part.to, edit @old_bytes[..part.size])
    if first_difference(@old_bytes[..part.size], @new_bytes[..part.size]) is some(index) {
      return Tripwire {
        at: part.to + index,
        old_byte: @old_bytes[index],
        new_byte: @new_bytes[index],
      }
    }

    done += part.size
  }

  none
}

fn first_difference(first: [u8], second: [u8]) -> Size? {
  if first == second { return none }  // This is much quicker than the loop.
  for index, byte in first {
    if byte != second[index] { return index }
  }

  none
}
