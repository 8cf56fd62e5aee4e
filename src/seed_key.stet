// The workshop secret, seeds and keys. The secret and every key are sealed, so no other module can
// read, print or send one. All that leaves this module is whether two keys match.
import codec
import settings
import sha256
import siphash

sealed Hidden

pub type Secret { bytes: Hidden<[u8; 16]> }

// A seed's hex digits, as they're sent to the tester.
pub type Seed { pub readonly digits: Text }

// What a tester offers is sealed too, since it's the expected key whenever it's right.
pub type Key { digits: Hidden<Text> }

pub fn Secret.from_env() -> Secret fails settings.Invalid {
  given = settings.secret("WORKSHOP_SECRET")
    else fail settings.invalid("WORKSHOP_SECRET", "has to be set, to 32 hex digits")
  Secret.from_hex(given.expose())
    else fail settings.invalid("WORKSHOP_SECRET", "has to be 32 hex digits")
}

pub fn Secret.from_hex(digits: Str) -> Secret? {
  decoded = try codec.from_hex(digits)
  var bytes: [u8; 16] = [0; 16]
  if decoded.size != bytes.size { return none }
  for at, byte in decoded { bytes[at] = byte }
  Secret { bytes: Hidden(bytes) }
}

// The key is the SipHash-2-4 of the seed's text, in hex, with its bytes in the standard order.
pub fn Secret.key_for(self, seed: Seed) -> Key {
  hash = siphash.siphash(reveal @bytes, seed.digits)
  Key { digits: Hidden(codec.hex(hash.le_bytes())) }
}

pub fn Seed.random() -> Seed {
  // A seed is 16 bytes that were drawn just for it.
  claim last Random.bytes(16) returned drawn and result.digits == codec.hex(drawn)

  Seed { digits: codec.hex(Random.bytes(16)) }
}

// Any word can be offered. One that isn't 16 hex digits is just a wrong key.
pub fn Key.offered(word: Str) -> Key { Key { digits: Hidden(word.lower_ascii()) } }

pub fn Key.matches(self, other: Key) -> Bool {
  sha256.constant_time_eq(reveal @digits, reveal other.digits)
}

// The control unit's claims call `key_for` and `matches`, so this says what those two do. One word
// is right for a seed, in either case, and it's the one that README.md tells a tester to work out.
pub fn only_the_documented_key_matches(bytes: [u8; 16], seed: Seed, word: Str) -> Bool {
  claim result

  secret = Secret { bytes: Hidden(bytes) }
  documented = codec.hex(siphash.siphash(bytes, seed.digits).le_bytes())
  secret.key_for(seed).matches(Key.offered(word)) == (word.lower_ascii() == documented)
}
