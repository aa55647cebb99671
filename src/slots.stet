// A checksum for each slot of the spill file, to notice damage to parked audio. Nothing here
// changes a file.
import crc
import io
import ./blocks { Block }
import ./damage { Damage }
import ./job { Job }
import ./plan { Plan }
import ./rounds { Round }
import ./spans { Span }

data Occupant { block: Block, checksum: u32 }

// The checksum covers the block's number, so that what a slot held earlier can't pass for it.
fn Occupant.new(block: Block) -> Occupant {
  Occupant { block, checksum: crc.crc32(0, block.le_bytes()) }
}

pub type Slots {
  occupants: List<Occupant>,  // Slots come into use in order, and this has those that have.
  is_damaged: List<Bool>,
}

pub fn Slots.new(plan: Plan) -> Slots {
  Slots { occupants: [], is_damaged: List.filled(plan.parking.slot_count, false) }
}

// Returns the slots as an earlier run left them, once this round had parked its blocks, and
// whether the second table lacks a checksum that the first has right.
pub fn Slots.load(file: io.File, job: Job, known: Damage, last_round: Round) -> (Slots, Bool) {
  var slots = Slots(job.plan)
  for round in 1..=last_round { slots.enter_round(job.plan, known, round) }

  first = read_table(file, job.first_table_start(), job.table_size)
  second = read_table(file, job.second_table_start(), job.table_size)
  var is_second_torn = false
  for slot in 0..slots.entry_count(job.table_size) {
    slots.occupants[slot].checksum = second[slot]
    if first[slot] == second[slot] { continue }

    // The audio shows which is right, if either is.
    found = slots.read_back(file, job, Span { start: slot, end: slot + 1 })
    if found[0].checksum == first[slot] {
      slots.occupants[slot].checksum = first[slot]
      is_second_torn = true
    }
  }

  (slots, is_second_torn)
}

// A table that has been cut off the file is just another damaged one.
fn read_table(file: io.File, start: Int, size: Size) -> List<u32> {
  pages = file.read_exact(start, size) else List.filled(size, u8(0))
  pages.chunks(4).map(entry => entry.le32(0) else panic("a table is whole pages"))
}

pub fn Slots.table_pages(self, size: Size) -> List<u8> {
  claim result.size == size

  var pages = List.filled(size, u8(0))
  for slot in 0..@entry_count(size) { pages.store_le32(4 * slot, @occupants[slot].checksum) }
  pages
}

// A table has an entry for each slot that's in use, unless it's from an early layout, and has no
// room.
fn Slots.entry_count(self, table_size: Size) -> Size { min(@occupants.size, table_size / 4) }

// Gives each block that the round parks its slot, with none of its audio yet.
pub fn Slots.enter_round(edit self, plan: Plan, known: Damage, round: Round) {
  known.enter_round(plan, round, edit @is_damaged)
  for block in plan.blocks_in(round) {
    slot = plan.parking.slot(block) else continue
    @occupants.grow_to(Int(slot) + 1, Occupant(block))
    @occupants[slot] = Occupant(block)
  }
}

// Counts audio that has been written at this offset in the parking area.
pub fn Slots.add_parked(edit self, plan: Plan, at: Size, audio: [u8]) {
  add_audio(edit @occupants, plan, at, audio)
}

fn add_audio(edit occupants: [Occupant], plan: Plan, at: Size, audio: [u8]) {
  var done = 0
  while done < audio.size {
    edit occupant = occupants[(at + done) / plan.block_size]
    offset = (at + done) % plan.block_size
    size = min(audio.size - done, plan.block_size - offset)

    // The recording's last block may not fill its slot.
    used = (plan.old_size - Int(occupant.block) * plan.block_size - offset).clamp(0, size)
    occupant.checksum = crc.crc32(occupant.checksum, audio[done..done + used])
    done += size
  }
}

// Returns the slots with new damage, if any of those that were used has some. It then checks all
// the others too, since an accident takes far less room to record at once than a round at a time.
pub fn Slots.find_damage(edit self, file: io.File, job: Job, used: [Span]) -> List<Span> {
  var found = List<Span>()
  for span in used { @check(file, job, span, edit found) }
  if not found.is_empty() {
    @check(file, job, Span { start: 0, end: @occupants.size }, edit found)
  }

  found
}

fn Slots.check(edit self, file: io.File, job: Job, span: Span, edit found: List<Span>) {
  for index, occupant in @read_back(file, job, span) {
    slot = span.start + index
    if occupant != @occupants[slot] and not @is_damaged[slot] {
      @is_damaged[slot] = true
      found.push(Span { start: slot, end: slot + 1 })
    }
  }
}

// Returns these slots' occupants, with the checksums of what the file has now.
fn Slots.read_back(self, file: io.File, job: Job, span: Span) -> List<Occupant> {
  var found = @occupants[span.start..span.end].map(occupant => Occupant(occupant.block)), at = 0
  start = job.parking_start() + span.start * job.plan.block_size
  file.read_with(start, found.size * job.plan.block_size, chunk => {
    add_audio(edit found, job.plan, at, chunk)
    at += chunk.size
  })

  found
}
