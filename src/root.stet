// The root file, which says what the store holds. It names all three orders at once, so replacing
// it changes them together.
import bytes { Bytes }
import crc
import ./names { AliasRegistry, Progress }
import ./node { Tree }
import ./pager { Damage, PageSize }
import ./space { Space }

pub data Root {
  page_size: PageSize,
  space: Space = Space {},
  trees: [Tree; 3] = [Tree {}, Tree {}, Tree {}],  // one for each Order
  aliases: AliasRegistry = AliasRegistry(),
  unfinished: Progress? = none,
  originals: [Tree; 3] = [Tree {}, Tree {}, Tree {}],  // origins.stet describes these two
  derived: Tree = Tree {},
}

Root is Bytes { is_saved = true }

const signature = "access facts 1\n"
const checksum_size = 4

pub fn Root.encode(self) -> List<u8> {
  body = bytes.encode(self)
  concat([signature, crc.crc32c(0, body).le_bytes(), body])
}

pub fn decode(saved: [u8]) -> Root {
  signed = saved.strip_prefix(signature)
    else fail Damage { problem: "the root file has no signature" }
  if signed.le32(0) is not some(checksum) or checksum != crc.crc32c(0, signed[checksum_size..]) {
    fail Damage { problem: "the checksum of the root file is wrong" }
  }

  bytes.try_decode<Root>(signed[checksum_size..])
    else fail Damage { problem: "the root file isn't one that this version can read" }
}
