// recut RECORDING EDITS --rate HZ --channels N --bits N
import cli
import file_details
import io
import settings
import system
import ./audio
import ./job { Refusal }
import ./report
import ./sizing

// Reports what it would take to cut, move and repeat parts of a raw recording inside the same file.
data Options {
  recording: cli.File,
  edits: cli.FileOrDash,
  rate: audio.Rate,          // frames per second
  channels: audio.Channels,  // samples in a frame
  bits: audio.Bits,          // bits in a sample
  clips: cli.File?,          // the folder of clips to insert, if not the current one
  block: BlockOption?,       // the size of a block, such as 64K
  batch: ByteCount?,         // how much to park when writing is stuck, such as 1M
}

Options is cli.Cli {
  recording as "RECORDING"
  edits as "EDITS"
  rate as "--rate HZ"
  clips as "--clips FOLDER"
  block as "--block SIZE"
  batch as "--batch SIZE"
}

data ByteCount { size: Size }

ByteCount is Shown {
  fn text(self) -> Text { "{@size}" }
}

ByteCount is FromText {
  misfit = "has to be a size, such as 4096, 64K or 2M"

  fn read(text: Str) -> ByteCount? {
    ByteCount { size: try Size.of(try settings.SizeBase.binary.parse_size(text)) }
  }
}

type BlockOption = ByteCount
  where 0 < it.size <= 1 << 30 and it.size % sizing.page_size == 0,
    "has to be a multiple of 4K, up to 1G"

fn run(options: Options) {
  format = audio.Format(options.rate, options.channels, options.bits)
  edits = io.reader_or_stdin(options.edits.path()).read_all().into_text()
    else fail Refusal { message: "the edit list isn't UTF-8" }
  recording = file_details.open_regular_file(options.recording.path())
  chosen = job.Settings { format, block_size: options.block?.size, batch_size: options.batch?.size }
  work = job.prepare(recording, edits, options.clips?.path() else ".", chosen)
  io.write_stdout(report.text(work.plan, report.cost(work.plan), format))
}

fn complain(exit_code: u8, message: Str) -> u8 {
  io.report(exit_code, "recut: {system.unquoted_line(message)}")
}

fn main() -> u8 {
  options = cli.read<Options>("recut") catch e { return cli.report(e) }
  run(options) catch e {
    return match e {
      Refusal(refusal) => complain(1, refusal.message)
      io.Error(error) => complain(1, error.unquoted())
    }
  }

  0
}
