// Where the log's lines go. A write may block for good, so only the journal's thread makes one.
import io
import system { Disk, FsError }
import unix { FileControl, FileInfo, Stderr }

pub type Outlet =
  | standard_error
  | file(io.File, ends_mid_line: Bool)
  | device(io.File)  // such as a terminal
  | pipe(Path)       // It's opened for its first line, since that waits for a reader.

// Makes the file if it's missing.
pub fn open(path: Path) -> Outlet {
  stat = io.stat(path)

  // Even to open a pipe and close it again would end its reader's input.
  if stat?.kind == :pipe {
    if FileInfo.check_access(path, :write) is :failed(cause) { fail io.error(path, cause) }
    return :pipe(path)
  }

  file = match FileControl.open_append(:path(path), 0o666) {
    :ok(handle) => io.File.of(handle, path.display())
    :failed(cause) => fail io.error(path, cause)
  }

  found = stat else return :file(file, false)
  if found.kind is :file { :file(file, ends_mid_line(path, found.size)) } else { :device(file) }
}

// A file that may be written but not read is taken to end with a whole line.
fn ends_mid_line(path: Path, size: Int) -> Bool {
  if size == 0 { return false }
  last = io.open(path).read_exact(size - 1, 1) catch io.Error { reason: :denied, .. } { none }
  last is some([byte]) and byte != '\n'
}

pub type LineWriter { outlet: read Outlet, ends_mid_line: Bool, pipe: io.File? = none }

// It's `hung_up` if the other end of a pipe, a socket or a terminal seems to have gone.
pub type Delivery = written | not_yet | hung_up

pub fn LineWriter.new(outlet: Outlet) -> LineWriter {
  LineWriter { outlet, ends_mid_line: outlet is :file(_, true) }
}

pub fn LineWriter.write(edit self, line: Str) -> Delivery {
  match @outlet {
    :standard_error => if Stderr.write(line) is :failed(cause) { return stream_failure(cause) }
    :file(file, _) => @append(file, line) catch _ { return :not_yet }
    :device(device) => if FileControl.append(device.handle, line) is :failed(cause) {
      return stream_failure(cause)
    }
    :pipe(path) => @send(path, line) catch e { return stream_failure(e.reason) }
  }

  :written
}

// A stream may be redirected to a file, which can get more room.
fn stream_failure(cause: FsError) -> Delivery {
  if cause is :full | :too_large { :not_yet } else { :hung_up }
}

// Adds the whole line, or none of it.
fn LineWriter.append(edit self, file: io.File, line: Str) {
  text = if @ends_mid_line { "\n{line}" } else { copy line }
  size_before = file.size()
  if FileControl.append(file.handle, text) is :failed(cause) {
    // If it has grown by more than a part of the line, that's another writer's.
    if size_before < file.size() < size_before + text.size {
      file.resize(size_before) catch _ { @ends_mid_line = true }
    }

    fail file.error(cause)
  }

  @ends_mid_line = false
}

fn LineWriter.send(edit self, path: Path, line: Str) {
  if @pipe is some(pipe) { return pipe.add(line) }
  match Disk.open(:path(path), :to_stream, :default) {
    :ok(handle) => @pipe = io.File.of(handle, path.display())
    :failed(cause) => fail io.error(path, cause)
  }

  @send(path, line)  // allow(may-not-terminate): The pipe is open now.
}
