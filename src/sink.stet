// Where the catalog's text goes.
import file_changes { Writer }
import io
import tasks

// With no `file`, it's standard output.
pub type Sink {
  file: Writer?,
  sync_interval: Size?,  // in bytes, for a file that will be synced in the end
  unsynced: Size = 0,
}

pub fn Sink.stdout() -> Sink { Sink { file: none, sync_interval: none } }

// The writer is moved into the sink, so that it can go from core to core. `take_writer` returns it.
pub fn Sink.of(edit writer: Writer, sync_interval: Size?) -> Sink {
  Sink { file: writer.take(), sync_interval }
}

pub fn Sink.take(edit self) -> Sink { replace(edit self, Sink.stdout()) }

pub fn Sink.take_writer(edit self) -> Writer { @file.take() else panic("this sink has a file") }

pub fn Sink.write(edit self, bytes: [u8]) {
  claim Writer.add.calls.size + io.write_stdout.calls.size == 1
  claim before Writer.add(_, added) { added == bytes }
  claim before io.write_stdout(printed) { printed == bytes and old @file is none }

  edit writer = @file else return io.write_stdout(bytes)
  writer.add(bytes)
  @unsynced += bytes.size
  if @sync_interval is some(interval) and @unsynced >= interval {
    @unsynced = 0
    start_sync(edit writer)
  }
}

// Has the disk start on what's been written, so that little is left for the save's own sync. Only
// the wait is canceled. The sync goes on, and if it fails, so does the next one.
fn start_sync(edit writer: Writer) {
  (failure, _) = tasks.race(() => sync_failure(edit writer), () => { _ = tasks.yield_now() })
  if failure is some(e) and e.reason != :canceled { fail e }
}

fn sync_failure(edit writer: Writer) -> io.Error? {
  writer.sync() catch e { return e }
  none
}

// Does the slow part of a save now, so that little time passes between the last checks and the
// rename.
pub fn Sink.sync(edit self) {
  if @sync_interval is not none and edit @file is some(writer) { writer.sync() }
}
