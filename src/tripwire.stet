// Shows that a recording has gone further than a record of progress says.
//
// Each record names the first byte of old audio that a later round will change. Rounds write in a
// fixed order, so while that byte has its old value, no later round has changed any. A checksum of
// all the old audio would show as much, but would double what a run reads.
import io
import ./plan { Plan }
import ./rounds { Round }

pub data Tripwire { at: Size, old_byte: u8, new_byte: u8 }

// Returns the round that changes the byte.
pub fn Tripwire.round(self, plan: Plan) -> Round { plan.parking.round_of[@at / plan.block_size] }

pub fn Tripwire.is_intact(self, recording: io.File) -> Bool {
  recording.read_exact(@at, 1) is some([byte]) and byte == @old_byte
}
