// Where the log's lines go. A write may block for good, so only the journal's thread makes one.
import system { FsError }
import unix { Stderr }

pub type Outlet = standard_error

// It's `hung_up` if the other end of a pipe, a socket or a terminal has gone.
pub type Delivery = written | not_yet | hung_up

pub fn Outlet.write(edit self, line: Str) -> Delivery {
  match Stderr.write(line) {
    :done => :written
    :failed(cause) => stream_failure(cause)
  }
}

// A stream may be redirected to a file, which can get more room.
fn stream_failure(cause: FsError) -> Delivery {
  if cause is :full | :too_large { :not_yet } else { :hung_up }
}
