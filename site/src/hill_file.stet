// A hill as bytes, which are the same in the browser's own save and in a download: a signature, a
// checksum and then the hill.
import bytes { Bytes }
import crc
import ./hill
import ./session { Session }
import ./soundness { is_sound }
import ./world { World }

const signature = "The Hill Remembers\n"
pub const header_size = signature.size + 4
pub const content_type = "application/octet-stream"

pub data Save { session: Session, is_paused: Bool }
pub Save is Bytes

pub type Flaw = not_a_hill | damaged | against_the_rules

pub fn write(save: Save) -> List<u8> { sealed(bytes.encode(save)) }

fn sealed(body: [u8]) -> List<u8> {
  var file = List<u8>()
  file.extend(signature)
  file.put_le32(crc.crc32(0, body))
  file.extend(body)
  file
}

pub fn has_signature(start: [u8]) -> Bool { start.starts_with(signature) }

pub fn read(file: [u8]) -> Save fails Flaw {
  claim if succeeds { keeps_the_rules(result.session.world) }

  if not has_signature(file) { fail Flaw.not_a_hill }
  checksum = file.le32(signature.size) else fail Flaw.damaged
  body = file[header_size..]
  if crc.crc32(0, body) != checksum { fail Flaw.damaged }

  // Decoding tests each type's claims.
  save = bytes.try_decode<Save>(body) else fail Flaw.against_the_rules
  if not is_sound(save.session) { fail Flaw.against_the_rules }
  save
}

// The snow adds up, each sled has one child, and each child is on the hill and dares their run.
spec fn keeps_the_rules(world: World) -> Bool {
  children = world.crowd.children
  world.snow.cells.sum(cell => cell.loose + cell.packed) == world.snow.fallen
    and every index, child in children {
      child.sled.owner == child.number
        and (every other in 0..index { children[other].sled.owner != child.sled.owner })
        and hill.is_on_hill(child.body.at)
        and (if child.mind.choice is some(run) {
          child.mind.beliefs[run].fright <= child.mind.nerve
        })
        and (if child.activity is :riding(ride) { child.mind.choice == ride.run })
    }
}

// A reopened hill is the very hill that was saved, down to the last bit of each number.
pub proof fn reopens(save: Save) {
  claim if is_sound(save.session) { read(write(save)) returns back and identical(back, save) }
}
