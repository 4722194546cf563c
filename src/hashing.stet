// The quick hashes by which files are compared for the report. They don't have to be secure.

// Each is odd, so that multiplying by it loses no bits. The second is 2^64 over the golden ratio.
const byte_multiplier: u64 = 0x2545_f491_4f6c_dd1d
const scatter_multiplier: u64 = 0x9e37_79b9_7f4a_7c15

// Returns the hash of some bytes and then one more. That of no bytes is 0.
pub fn extended(hash: u64, byte: u8) -> u64 { (hash +% u64(byte) +% 1) *% byte_multiplier }

// Returns a number whose high bits depend on all of these.
pub fn scattered(bits: u64) -> u64 { bits *% scatter_multiplier }

// The same, for its low bits too.
pub fn mixed(bits: u64) -> u64 {
  product = scattered(bits ^ (bits >> 32))
  product ^ (product >> 32)
}
