// Which parked blocks were found to be damaged, and where their audio ends up. This is kept in the
// records of progress, so that it outlasts a kill, and more damage to the rest of the spill file.
import bytes { Bytes }
import ./plan { Plan, Transfer }
import ./rounds { Round }
import ./spans { Span }

// What a record's page has left for the findings.
const room = 3300

pub data Damage {
  findings: List<Finding> = [],
  // There was no room for this round's, so no slot is trusted from then on.
  all_from: Round? = none,
}

// The slots that were damaged when this round wrote. To save room, they're given as lengths: so
// many slots to skip, so many damaged, so many to skip, and so on.
pub data Finding { round: Round, lengths: List<Size> }

Damage is Bytes

pub fn Damage.add(edit self, round: Round, slots: [Span]) {
  if slots.is_empty() or @all_from is not none { return }
  var lengths = List<Size>(), at = 0
  for span in spans.joined(slots) {
    lengths.extend([span.start - at, span.end - span.start])
    at = span.end
  }

  @findings.push(Finding { round, lengths })
  if bytes.encode(self).size > room {
    _ = @findings.pop()
    @all_from = round
  }
}

// Takes the state of each slot from the round before to this one. A slot stays damaged until
// another block is parked in it.
pub fn Damage.enter_round(self, plan: Plan, round: Round, edit is_damaged: [Bool]) {
  if @all_from is some(first) and first <= round {
    if first == round { is_damaged.fill(true) }
    return
  }

  for block in plan.blocks_in(round) {
    if plan.parking.slot(block) is some(slot) { is_damaged[slot] = false }
  }

  finding = @findings.first_where(finding => finding.round == round) else return
  var at = 0
  for index, length in finding.lengths {
    if index % 2 == 1 { is_damaged[at..at + length].fill(true) }
    at += length
  }
}

// Returns the bytes of the finished file that come from damaged blocks.
pub fn Damage.finished_parts(self, plan: Plan) -> List<Span> {
  if self == Damage {} { return [] }
  var is_damaged = List.filled(plan.parking.slot_count, false), parts = List<Span>()
  for round in 1..=plan.round_count() {
    @enter_round(plan, round, edit is_damaged)
    for transfer in plan.writes(round) {
      if transfer.source is :fade(fade) {
        add_faded(edit parts, plan, fade, transfer, round, is_damaged)
      } else {
        add_copied(edit parts, plan, transfer, is_damaged)
      }
    }
  }

  spans.joined(parts)
}

// Adds the bytes that a transfer fills from damaged slots.
fn add_copied(edit parts: List<Span>, plan: Plan, transfer: Transfer, is_damaged: [Bool]) {
  slots = plan.slots_of(transfer) else return
  for slot in slots.start..slots.end {
    if not is_damaged[slot] { continue }
    slot_start = transfer.to + slot * plan.block_size - transfer.from
    end = min(slot_start + plan.block_size, transfer.to + transfer.size)
    spans.add(edit parts, Span { start: max(slot_start, transfer.to), end })
  }
}

// Adds the bytes of a write from this fade that draw on damaged slots.
fn add_faded(
  edit parts: List<Span>,
  plan: Plan,
  fade: Size,
  write: Transfer,
  round: Round,
  is_damaged: [Bool],
) {
  var damaged = List<Span>()
  for input in plan.fade_reads(fade, write, round) {
    add_copied(edit damaged, plan, input, is_damaged)
  }

  if damaged.is_empty() { return }

  fade_start = write.to - write.from
  for span in plan.finished.fades[fade].reached_by(write.from, write.from + write.size, damaged) {
    spans.add(edit parts, Span { start: fade_start + span.start, end: fade_start + span.end })
  }
}
