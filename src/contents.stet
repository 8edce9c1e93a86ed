// Reads files a piece at a time, so that their size doesn't matter.
import codec
import io
import sha256
import ./ledger { Digest }

// Passes each piece of a file to `receive`, and returns the digest of them all.
pub fn stream(folder: io.Folder, path: Str, receive: fn([u8]) fails io.Error) -> Digest {
  file = folder.open(path)
  var hash = sha256.Sha256.new()
  file.fail_if_changed(() => file.read_with(piece => {
    hash.add(piece)
    receive(piece)
  }))

  codec.hex(hash.digest())
}

pub fn digest(folder: io.Folder, path: Str) -> Digest {
  stream(folder, path, _ => {})
}
