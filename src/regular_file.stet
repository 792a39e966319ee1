// Reads files for the event loop, which would shed nobody while it waited for a pipe's writer.
import io

// Fails unless this is a regular file, or a link to one.
pub fn read(path: Path) -> List<u8> {
  // It goes by the file that was opened, since the name may have been given to a pipe meanwhile.
  claim before io.File.read_all(_, _) { last io.File.stat returned opened and opened.kind is :file }
  claim never uses files except [io.stat, io.open, io.File.stat, io.File.read_all]

  // Even to open a pipe would let its writer go on, and then hang up on it.
  if io.stat(path) is some(found) { check_kind(path, found) }

  file = io.open(path)
  check_kind(path, file.stat())
  file.read_all()
}

pub fn read_text(path: Path) -> Text { read(path).into_text() else fail io.error(path, :not_utf8) }

fn check_kind(path: Path, found: io.Stat) {
  if found.kind is :folder { fail io.error(path, :is_folder) }
  if found.kind is not :file { fail io.error(path, :not_file) }
}
