// A hill as bytes, which are the same in the browser's own save and in a download: a signature, a
// checksum and then the hill.
import bytes { Bytes }
import crc
import ./session { Session }

const signature = "The Hill Remembers\n"
const header_size = signature.size + 4

pub data Save { session: Session, is_paused: Bool }
pub Save is Bytes

pub type Flaw = not_a_hill | damaged | against_the_rules

pub fn write(save: Save) -> List<u8> { sealed(bytes.encode(save)) }

fn sealed(body: [u8]) -> List<u8> {
  var file = List<u8>()
  file.extend(signature)
  file.put_le32(crc.crc32(0, body))
  file.extend(body)
  file
}

// The reader tests each type's claims, so what it returns keeps the rules that the hill is proved
// to.
pub fn read(file: [u8]) -> Save fails Flaw {
  if not file.starts_with(signature) { fail Flaw.not_a_hill }
  checksum = file.le32(signature.size) else fail Flaw.damaged
  body = file[header_size..]
  if crc.crc32(0, body) != checksum { fail Flaw.damaged }
  bytes.try_decode<Save>(body) else fail Flaw.against_the_rules
}

// A reopened hill is the very hill that was saved, down to the last bit of each number.
pub proof fn reopens(save: Save) {
  claim read(write(save)) succeeds
  claim identical(read(write(save)), save)
}
