// Reads files for the event loop, which would shed nobody while it waited for a pipe's writer.
import io

pub fn read(path: Path) -> List<u8> {
  if io.stat(path) is some(found) and found.kind is not :file { fail io.error(path, :not_file) }
  io.read(path)
}
