import codec
import sha256 { Sha256 }

// The first 32 hex digits of a SHA-256, which are few enough to copy, or to put in a file's name.
pub fn short(hash: Sha256) -> Text { codec.hex(hash.digest()[..16]) }
