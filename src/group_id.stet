// The ids that groups are printed with, and that people write in fixes.csv and merges.csv.
import codec
import sha256

const id_size = 16

pub type GroupId = Text
  where it.size == id_size and it.bytes.all(byte => byte is '0'..='9' | 'a'..='f'),
    "must be a group's id, as the report prints it"

// Hashes what a group is known by. Any change here would lose people's fixes and merges.
pub fn hashed_id(key: Str) -> Text { codec.hex(sha256.sha256(key)).first_bytes(id_size) }
