import system { FakeDisk }

with Fs, Disk, FileInfo, FileControl = FakeDisk.new()

const start = Progress { old_size: 1000, plan_checksum: 7 }

test "the latest record is the one that's read" {
  var spill = Spill.create("spill", start, [])
  expect Spill.of(io.open("spill")).progress == start
  for step in [Step.park(1), Step.write(1), Step.finish] {
    spill.advance(step)
    expect Spill.of(io.open("spill")).progress == spill.progress
      and spill.progress.next_step == step
  }

  expect Fs.files["spill"].size == records_size
}

test "a damaged record gives way to the other, which names the same step" (position: u16) {
  var spill = Spill.create("spill", start, [])
  spill.advance(:park(1))
  spill.advance(:write(1))
  Fs.files["spill"][Int(position) % records_size] ^= 1
  expect Spill.of(io.open("spill")).progress.next_step == :write(1)
}

test "another file is neither read nor replaced" {
  Fs.files["spill"] = List.filled(each(0, 100, records_size), u8(0))
  expect Spill.of(io.open("spill")) fails Unreadable {}
  expect Spill.create("spill", start, []) fails io.Error { reason: :exists, .. }
}

test "the largest record fits in its page, however much damage is found" {
  id = FileId { inode: Int.min_value(), created: Int.min_value() }
  sum: u32 = 0xffff_ffff
  var progress = Progress {
    serial: 1 << 56,
    old_size: 1 << 56,
    plan_checksum: sum,
    next_step: :write(sum),
    sample_checksum: sum,
    clip_checksum: sum,
    written_checksum: sum,
    old_samples: List.filled(64, sum),
    inputs_size: 1 << 56,
    cut_last_bytes: List.filled(128, u8(255)),
    recording_id: id,
    spill_id: id,
    table_size: 1 << 56,
    cut_sample: Sample { size: 1 << 56, checksum: sum },
    cut_sectors: List.filled(8, sum),
    grows_at_once: true,
    tripwires: List.filled(2, Tripwire { at: 1 << 56, old_byte: 255, new_byte: 255 }),
  }

  var round: Round = 1 << 30
  while progress.damage.all_from is none {
    progress.damage.add(round, [Span { start: 0, end: 1 }])
    expect decode_record(encode_record(progress)) == progress
    round += 1
  }
}
