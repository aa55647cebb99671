// Spots a WAV file that was given in place of raw audio.
import io
import ./refusal { Refusal }

// A WAV header is often a whole number of frames, so nothing else would catch this mistake.
pub fn check_is_raw(file: io.File) {
  if file.read_exact(0, 12) is some(start) and is_wav(start) {
    fail Refusal { message: "{file.name} is a WAV file, and not raw audio" }
  }
}

// RIFX is big-endian. RF64, BW64 and Wave64 are for files of over 4 GB.
const wav_tags: List<Text> = ["RIFF", "RIFX", "RF64", "BW64"]
const wave64_start: List<u8> = concat(["riff", [0x2e, 0x91, 0xcf, 0x11, 0xa5, 0xd6, 0x28, 0xdb]])

fn is_wav(start: [u8]) -> Bool {
  start == wave64_start or (wav_tags.any(tag => start.starts_with(tag)) and start.ends_with("WAVE"))
}
