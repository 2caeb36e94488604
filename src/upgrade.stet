// Brings the data that an earlier release stored up to date, before any request is served.
import server/rules
import server/store
import ./archive { Pass, Stream }
import ./state { database }

// A pass then takes about as much memory as a page of a window.
const records_per_pass = 50_000
const marks_per_change = 10_000

// Marks the records that overlap their own file. It's safe to run again after a crash, and does
// nothing once it has finished.
pub fn mark_old_files() {
  if database.state().archive.has_marked_old_files { return }

  Log.line("upgrade: marking the stored records that overlap their own file")
  var cursor = ""
  loop {
    page = store.read_state(database.state(), state => {
      state.archive.channels.all()
        .page(cursor, 1, ((station, channel), _) => Stream { station, channel })
    })

    for stream in page.items { mark_channel(stream) }
    cursor = page.next else break
  }

  database.change(rules.no_caller(), (state, _) => state.archive.finish_marking_old_files())
}

fn mark_channel(stream: Stream) {
  var pass = Pass {}
  loop {
    (found, next) = store.read_state(database.state(), state => {
      state.archive.find_overlaps(stream, pass, records_per_pass)
    })

    for records in found.chunks(marks_per_change) {
      database.change(rules.no_caller(), (state, _) => state.archive.mark(stream, records))
    }

    pass = next else break
  }
}
