// What a run costs, and the report that says so.
import ./audio { Format }
import ./job { Job, recording_limit, spill_limit }
import ./plan { Plan }
import ./sizing { page_size }

// Each of these is a number of bytes.
pub data Cost { read: Int, written: Int, disk_space: Int, memory: Int }

// The traffic leaves out the records of progress, which aren't audio.
pub fn cost(job: Job, hole_size: Size) -> Cost {
  // The figure covers the recording's growth in whole pages, and the spill file at its largest.
  claim result.disk_space
    >= recording_limit(job.plan).round_up(page_size)
      - job.plan.old_size.round_up(page_size)
      + if job.uses_spill { spill_limit(job) } else { 0 }
  claim result.disk_space
    >= recording_limit(job.plan)
      - job.plan.old_size
      + if job.uses_spill { spill_limit(job) } else { 0 }

  plan = job.plan
  growth = max(plan.finished.size - plan.old_size, 0)

  // A write to a hole in a sparse file takes space too, and any write may be to one.
  holes_filled = min(hole_size, plan.blocks_written() * plan.block_size)
  var result = Cost {
    read: plan.totals.bytes_parked + plan.totals.bytes_fetched,
    written: growth + plan.totals.bytes_written,
    disk_space: growth.round_up(page_size) + holes_filled,
    memory: 0,
  }

  if job.uses_spill {
    result.read += job.clip_bytes                            // For their checksum.
    result.read += plan.totals.slots_read * plan.block_size  // To check them.
    result.written += 2 * job.table_size * (1 + plan.totals.parking_rounds)
    result.written += job.input_pages.size + plan.parking_size() + plan.totals.bytes_parked
    result.disk_space += job.spill_size()
  } else {
    result.read -= plan.totals.bytes_unparked
    result.memory = plan.parking_size()
  }

  result
}

pub fn text(plan: Plan, costs: Cost, format: Format) -> Text {
  new_size = plan.finished.size
  """
    old size: {plan.old_size} bytes ({format.duration_text(plan.old_size)})
    new size: {new_size} bytes ({format.duration_text(new_size)})
    block size: {plan.block_size} bytes
    blocks written: {plan.blocks_written()} of {new_size.ceil_div(plan.block_size)}
    rounds: {plan.round_count()}
    blocks parked: {plan.totals.blocks_parked} (at most {plan.parking.slot_count} at once)
    read: {costs.read} bytes
    written: {costs.written} bytes
    extra disk space: {costs.disk_space} bytes
    memory for parking: {costs.memory} bytes

    """
}
