// Gives each phone a stable place in line. A rollout includes the front of the line.
//
// Changing any constant or step here would reshuffle every rollout that's under way.

pub const places = 10_000

// A share in hundredths of a percent, so 250 is 2.5% and 10_000 is everything.
pub type BasisPoints = Int where 0 <= it <= places

// The phones that share a place are a rollout group, and are included together.
pub type Place = Int where 0 <= it < places

// A scrambled number. Its 31 bits leave room in a u32 for a cutoff that's above every ticket.
pub type Ticket = u32 where it < 1 << 31

// A rollout includes the phone once its share is greater than this.
pub fn place_in_line(number: u64, seed: u32) -> Place {
  Int(ticket(number, seed)) * places / (1 << 31)
}

// Returns the lowest ticket that a share leaves out, so that vector code needn't work out places.
pub fn cutoff(share: BasisPoints) -> u32 { u32((share * (1 << 31)).ceil_div(places)) }

// This works on 32 bits at a time, because AVX2 and NEON can't multiply 64-bit lanes.
pub inline fn ticket(number: u64, seed: u32) -> Ticket {
  key = mix(seed +% 0x9e37_79b9)
  mix(mix(u32.wrap(number) ^ key) ^ u32.wrap(number >> 32)) >> 1
}

// MurmurHash3's finalizer.
inline fn mix(word: u32) -> u32 {
  first = (word ^ (word >> 16)) *% 0x85eb_ca6b
  second = (first ^ (first >> 13)) *% 0xc2b2_ae35
  second ^ (second >> 16)
}
