const reference_secret = "000102030405060708090a0b0c0d0e0f"

fn accepts(secret_digits: Str, seed_digits: Str, word: Str) -> Bool {
  secret = Secret.from_hex(secret_digits) else panic("not a secret")
  secret.key_for(Seed { digits: seed_digits }).matches(Key.offered(word))
}

// The first is SipHash's own first test vector, and the second came from OpenSSL.
expect accepts(reference_secret, "", "310e0edd47db6f72")
expect accepts(reference_secret, "00112233445566778899aabbccddeeff", "418BA880C5ADEBF5")

test "a key that's nearly right is wrong" {
  word = each("", "310e0edd47db6f7", "310e0edd47db6f73", "310e0edd47db6f720", "726fdb47dd0e0e31")
  expect not accepts(reference_secret, "", word)
}

test "a key depends on the seed and the secret" {
  expect not accepts(reference_secret, "0", "310e0edd47db6f72")
  expect not accepts("000102030405060708090a0b0c0d0e0e", "", "310e0edd47db6f72")
}

test "a secret is exactly 32 hex digits" {
  digits = each("", "00", "{reference_secret}00", "{reference_secret} ", "g".repeat(32))
  expect Secret.from_hex(digits) is none
}
