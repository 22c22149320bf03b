// The binary file that holds a house or a town:
//
//   8 bytes   "CUBETOWN"
//   4 bytes   the CRC-32 of the rest, lowest byte first
//   the rest  a Model, in the format of the bytes module
import bytes { Bytes }
import crc
import ./house { House }
import ./town { Town }

pub type Model = house(House) | town(Town)

Model is Bytes { is_saved = true }

pub spec fn Model.is_valid(self) -> Bool {
  match self {
    :house(house) => house.is_valid()
    :town(town) => town.is_valid()
  }
}

const signature = "CUBETOWN"

pub table Unreadable | message: Str {
  foreign            | "it isn't a house file or a town file"
  damaged            | "it's damaged or cut short"
  invalid            | "it doesn't hold a valid house or town"
}

pub Unreadable is Shown {
  fn text(self) -> Text { @message }
}

pub fn encode(model: Model) -> List<u8> {
  body = bytes.encode(model)
  var file = copy signature.bytes
  file.put_le32(crc.crc32(0, body))
  file + body
}

// Another program may have written the file, so the rules are checked again.
pub fn decode(file: [u8]) -> Model {
  claim if succeeds { result.is_valid() }

  // A valid house or town that was saved is never refused, and comes back as it was.
  claim every saved: Model {
    if saved.is_valid() and encode(saved) == file { succeeds and result == saved }
  }

  model = unpack(file)
  match model {
    :house(house) => house.check()
    :town(town) => town.check()
  }

  model
}

fn unpack(file: [u8]) -> Model {
  rest = file.strip_prefix(signature) else fail Unreadable.foreign
  checksum = rest.le32(0) else fail Unreadable.damaged
  body = rest[4..]
  if crc.crc32(0, body) != checksum { fail Unreadable.damaged }
  bytes.try_decode<Model>(body) else fail Unreadable.invalid
}

// A file gives back just what was put in it.
pub proof fn reads_back(model: Model) { claim unpack(encode(model)) == model }
