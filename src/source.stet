// The bytes of a store's file.

import io
import ./page { Unreadable }

// The bytes are in memory if they came through a pipe, had a torn header, or were of version 1.
// The file that they came from is still kept, since closing it would end an add's lock.
pub type Source = file(io.File) | memory(bytes: List<u8>, origin: io.File?)

// Whether every read so far has agreed with these being the file's bytes.
pub spec fn Source.holds(self, contents: [u8]) -> Bool {
  match self {
    :memory(bytes, _) => bytes == contents
    :file(file) => io.holds(file.name, contents)
  }
}

pub fn Source.bytes(self, at: Size, size: Size) -> List<u8> {
  claim if succeeds { result.size == size }
  claim every contents: List<u8> {
    if succeeds and @holds(contents) { result == part_of(contents, at, size) }
  }

  var bytes = List.filled(size, u8(0))
  @read(at, edit bytes)
  bytes
}

pub fn Source.read(self, at: Size, edit into: [u8]) {
  claim every contents: List<u8> {
    if succeeds and @holds(contents) { into == part_of(contents, at, into.size) }
  }

  match self {
    :memory(bytes, _) => into.copy_from(bytes[at..at + into.size])
    :file(file) => if file.read_at(at, edit into) < into.size { fail Unreadable.damaged }
  }
}

pub spec fn part_of(contents: [u8], at: Size, size: Size) -> [u8] {
  if at + size <= contents.size { contents[at..at + size] } else { [] }
}
