// The line of changes that are waiting for a store. It only decides who goes first, and it's the
// folder's lock that keeps commands apart.
//
// A place in the line is a lock on one byte of a file, which may be past its end. So nothing is
// written, and a change that's killed leaves at once. Lookups only test these locks and never take
// one, so they can't keep a change from joining.
import io
import system { Disk }
import tasks

// As many bytes as one call can test.
const places = 1 << 61

// Takes a place behind those already waiting, until `file` is closed. Two that join at once may
// share one.
pub fn join(file: io.File) {
  if Disk.lock(file.handle, end_of_line(file), 1, :shared) is :failed(reason) {
    fail file.error(reason)
  }
}

// Waits until the changes that are in the line now have left it.
pub fn give_way(file: io.File) {
  end = end_of_line(file)
  while end > 0 and is_any_taken(file, 0, end) {
    if tasks.sleep(1ms) is not :woke { fail file.error(:canceled) }
  }
}

// The place after the last one that's taken, found by halving.
fn end_of_line(file: io.File) -> Int {
  if not is_any_taken(file, 0, places) { return 0 }

  var last = 0, end = places
  while last + 1 < end {
    middle = (last + end) / 2
    if is_any_taken(file, middle, end) { last = middle } else { end = middle }
  }

  end
}

fn is_any_taken(file: io.File, start: Int, end: Int) -> Bool {
  match Disk.is_locked(file.handle, start, end - start) {
    :locked => true
    :unlocked => false
    :failed(reason) => fail file.error(reason)
  }
}
