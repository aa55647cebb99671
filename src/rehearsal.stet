// The proof that a whole plan gives the finished file. The command never runs this.
//
// It takes a plan through the same steps as a real run, on lists that stand for the files. Each
// item says where its byte first came from, so the result holds for any audio.
import ./plan { Place, Plan, Transfer, covers }
import ./rounds { Round }
import ./steps { Step }
import ./timeline { Piece, Source }

pub type Byte = of(Source, offset: Int) | junk

// Before each step, all that it's about to write is turned to junk. That's the worst that an
// interrupted try of the step could have left.
pub fn rehearse(plan: Plan) -> List<Byte> {
  claim result.size == plan.finished.size
  claim every piece in plan.finished.pieces {
    every at in piece.at..piece.at + piece.size {
      is_of(result[at], piece.source, piece.origin(at))
    }
  }

  var recording = List.filled_by(plan.old_size, at => Byte.of(:recording, at))
  recording.grow_to(plan.finished.size, :junk)
  var area = List.filled(plan.parking_size(), Byte.junk)
  var done = Step.reserve
  while steps.step_after(done, plan) is some(step) {
    invariant recording.size == max(plan.old_size, plan.finished.size)
    invariant match done {
      :reserve => is_written(plan, recording, 0) and is_parked(plan, area, 0)
      :park(round) => 1 <= round <= plan.round_count()
        and is_written(plan, recording, round - 1)
        and is_parked(plan, area, round)
      :write(round) => round <= plan.round_count()
        and is_written(plan, recording, round)
        and is_parked(plan, area, round)
      :finish | :close => is_written(plan, recording, plan.round_count())
    }

    match step {
      :park(round) => park(plan, recording, edit area, round)
      :write(round) => write(plan, edit recording, area, round)
      :reserve | :finish | :close => {}
    }

    done = step
  }

  recording.truncate(plan.finished.size)
  recording
}

fn park(plan: Plan, recording: [Byte], edit area: List<Byte>, round: Round) {
  proved require round >= 1
    and is_written(plan, recording, round - 1)
    and is_parked(plan, area, round - 1)
  claim is_parked(plan, area, round)

  transfers = plan.parks(round)
  spoil(edit area, transfers)
  for index, transfer in transfers {
    invariant is_same_elsewhere(area, old area, transfers)
    invariant every at in 0..area.size {
      if covers(transfers[..index], at) { is_new(plan, area[at], at, round) }
    }

    for i in 0..transfer.size {
      area[transfer.to + i] = fetch(transfer.source, transfer.from + i, recording, area)
    }
  }
}

fn write(plan: Plan, edit recording: List<Byte>, area: [Byte], round: Round) {
  proved require round >= 1
    and is_written(plan, recording, round - 1)
    and is_parked(plan, area, round)
  claim is_written(plan, recording, round)

  transfers = plan.writes(round)
  spoil(edit recording, transfers)
  for index, transfer in transfers {
    invariant is_same_elsewhere(recording, old recording, transfers)
    invariant every at in 0..recording.size {
      if covers(transfers[..index], at) { is_final(plan, recording[at], at) }
    }

    for i in 0..transfer.size {
      invariant is_same_elsewhere(recording, old recording, transfers)
      invariant every at in 0..recording.size {
        if covers(transfers[..index], at) or transfer.to <= at < transfer.to + i {
          is_final(plan, recording[at], at)
        }
      }

      recording[transfer.to + i] = if transfer.source is :fade(fade) {
        blend(plan, fade, transfer, i, recording, area, round)
      } else {
        fetch(transfer.source, transfer.from + i, recording, area)
      }
    }
  }
}

// Returns a byte of a write from a fade. It's junk unless every byte that's gathered for the write
// is the one that the fade draws on, as it was before any edit.
fn blend(
  plan: Plan,
  fade: Size,
  transfer: Transfer,
  offset: Int,
  recording: [Byte],
  area: [Byte],
  round: Round,
) -> Byte {
  proved require has_unwritten(plan, recording, round) and is_parked(plan, area, round)
  claim is_of(result, :fade(fade), transfer.from + offset)

  reads = plan.fade_reads(fade, transfer, round)
  [outgoing, incoming] =
    plan.finished.fades[fade].inputs(transfer.from, transfer.from + transfer.size)

  // Each input is in blocks that are parked or still untouched, or in a clip.
  proof finds_input(plan, reads, outgoing, recording, area, round)
  proof finds_input(plan, reads, incoming, recording, area, round)  // Likewise.
  if gathers(reads, outgoing, recording, area) and gathers(reads, incoming, recording, area) {
    :of(:fade(fade), transfer.from + offset)
  } else {
    :junk
  }
}

// Whether each of the input's bytes is read to its place, and nothing else is.
fn gathers(reads: [Transfer], input: Piece, recording: [Byte], area: [Byte]) -> Bool {
  claim if is_gathered(reads, input, recording, area) { result }

  for at in input.at..input.end() {
    if not reads.any(part => part.to <= at < part.to + part.size) { return false }
    expected = Byte.of(input.source, input.from + at - input.at)
    for Transfer { source, from, to, size } in reads {
      if to <= at < to + size and fetch(source, from + at - to, recording, area) != expected {
        return false
      }
    }
  }

  true
}

fn fetch(place: Place, at: Int, recording: [Byte], area: [Byte]) -> Byte {
  match place {
    :recording => recording.get(at) else :junk
    :parking => area.get(at) else :junk
    :clip(clip) => :of(:clip(clip), at)
    :fade(_) => :junk
  }
}

proof fn finds_input(
  plan: Plan,
  reads: [Transfer],
  input: Piece,
  recording: [Byte],
  area: [Byte],
  round: Round,
) {
  require has_unwritten(plan, recording, round) and is_parked(plan, area, round)
  require plan.gathers(reads, input, round)
  require input.source is :clip(_)
    or (input.source is :recording and input.from + input.size <= plan.old_size)
  claim is_gathered(reads, input, recording, area)
}

spec fn is_gathered(reads: [Transfer], input: Piece, recording: [Byte], area: [Byte]) -> Bool {
  (every at in input.at..input.at + input.size { covers(reads, at) }) and every part in reads {
    every at in part.to..part.to + part.size {
      if input.has(at) {
        is_found(
          part.source,
          part.from + at - part.to,
          input.source,
          input.origin(at),
          recording,
          area,
        )
      }
    }
  }
}

// Whether the byte at `at` is the one that the source first had at `offset`.
spec fn is_found(
  place: Place,
  at: Int,
  source: Source,
  offset: Int,
  recording: [Byte],
  area: [Byte],
) -> Bool {
  match place {
    :recording => 0 <= at < recording.size and is_of(recording[at], source, offset)
    :parking => 0 <= at < area.size and is_of(area[at], source, offset)
    :clip(clip) => source == :clip(clip) and at == offset
    :fade(_) => false
  }
}

// Whether the blocks of the rounds after this one are untouched.
spec fn has_unwritten(plan: Plan, recording: [Byte], round: Round) -> Bool {
  plan.old_size <= recording.size and every at in 0..plan.old_size {
    (plan.parking.round_of.get(at / plan.block_size) else 0) <= round
      or is_of(recording[at], :recording, at)
  }
}

fn spoil(edit bytes: List<Byte>, transfers: [Transfer]) {
  claim is_same_elsewhere(bytes, old bytes, transfers)

  for transfer in transfers { bytes[transfer.to..transfer.to + transfer.size].fill(:junk) }
}

spec fn is_of(byte: Byte, source: Source, offset: Int) -> Bool {
  byte is :of(actual, at) and actual == source and at == offset
}

spec fn is_same_elsewhere(bytes: [Byte], before: [Byte], transfers: [Transfer]) -> Bool {
  bytes.size == before.size
    and every at in 0..bytes.size { covers(transfers, at) or bytes[at] == before[at] }
}

// Whether this is the byte that the finished file has at `at`.
spec fn is_final(plan: Plan, byte: Byte, at: Int) -> Bool {
  any piece in plan.finished.pieces {
    piece.has(at) and is_of(byte, piece.source, piece.origin(at))
  }
}

// Whether this is a byte that the round parks at `at`.
spec fn is_new(plan: Plan, byte: Byte, at: Int, round: Round) -> Bool {
  byte is :of(:recording, offset)
    and offset >= 0
    and plan.is_written_in(offset, round)
    and plan.is_parked_at(offset, at)
}

// Whether the blocks of the rounds up to this one are finished, and the others are untouched.
spec fn is_written(plan: Plan, recording: [Byte], round: Int) -> Bool {
  recording.size == max(plan.old_size, plan.finished.size) and every at in 0..recording.size {
    if (plan.parking.round_of.get(at / plan.block_size) else 0) <= round {
      at >= plan.finished.size or is_final(plan, recording[at], at)
    } else {
      at >= plan.old_size or is_of(recording[at], :recording, at)
    }
  }
}

// Whether the parking area has every byte that the round may look for there.
spec fn is_parked(plan: Plan, area: [Byte], round: Round) -> Bool {
  area.size == plan.parking.slot_count * plan.block_size and every at in 0..area.size {
    every offset in 0..plan.old_size {
      if plan.holds(:parking, at, :recording, offset, round) { is_of(area[at], :recording, offset) }
    }
  }
}
