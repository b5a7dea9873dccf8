// A seal stands for a chart's corrections from 1 to some number, so that a bookmark from another
// history can be told apart.
//
// Ships keep seals, so no release may work them out differently. seal.tests pins them.
import sha256
import ./chart { Change, Correction }
import ./protocol

const seal_size = 6
const seal_count = 36.pow(seal_size)

pub type Seal = Text where is_seal(it)

// A seal in the four bytes that it takes in memory.
pub type PackedSeal = u32 where it < seal_count

// A hash of all of a chart's corrections so far. If each seal were made from the last seal instead,
// two histories would get another chance to share one at every correction.
pub type Digest { bytes: [u8; 32] }

// The seal of a log, worked out from its start. Nothing counts but its changes.
pub spec fn seal_of(log: [Correction]) -> Seal? { unpack((try digest_of(log)).packed_seal()) }

// It's none if the hashing doesn't return, as when memory runs out.
pub spec fn digest_of(log: [Correction]) -> Digest? {
  last = log.last() else return Digest()
  earlier = try digest_of(log[..log.size - 1])
  if earlier.followed_by(last.change) returns digest { return digest }
  none
}

// Returns the digest of a chart with no corrections.
pub fn Digest.new() -> Digest { Digest { bytes: [0; 32] } }

// A change is hashed as ships are sent it, which is the same however the office spelled it.
pub fn Digest.followed_by(self, change: Change) -> Digest {
  var hash = sha256.Sha256()
  hash.add(@bytes)
  Digest { bytes: hash.digest_with(protocol.format_change(change)) }
}

pub fn Digest.packed_seal(self) -> PackedSeal {
  u32((@bytes.be64(0) else panic("a digest has 32 bytes")) % u64(seal_count))
}

pub fn unpack(packed: PackedSeal) -> Seal { Int(packed).to_radix(36, seal_size) }

fn is_seal(text: Str) -> Bool {
  text.size == seal_size and text.bytes.all(byte => byte is 'a'..='z' | '0'..='9')
}
