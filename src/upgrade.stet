// Brings the data that an earlier release stored up to date, before any request is served.
import server/rules
import server/store
import ./archive { Share, Stream }
import ./state { database }

const records_per_pass = 500_000
const marks_per_change = 10_000

// Marks the records that overlap their own file. It's safe to run again after a crash, and does
// nothing once it has finished.
pub fn mark_old_files() {
  if database.state().archive.is_upgraded { return }

  Log.line("upgrade: marking the stored records that overlap their own file")
  var cursor = ""
  loop {
    page = store.read_state(database.state(), state => {
      state.archive.channels.all().page(cursor, 1, ((station, channel), summary) => {
        (Stream { station, channel }, summary.record_count.ceil_div(records_per_pass))
      })
    })

    for (stream, count) in page.items {
      for index in 0..count { mark_share(stream, Share { index, count }) }
    }

    cursor = page.next else break
  }

  database.change(rules.no_caller(), (state, _) => state.archive.finish_upgrade())
}

fn mark_share(stream: Stream, share: Share) {
  found = store.read_state(database.state(), state => state.archive.find_overlaps(stream, share))
  for records in found.chunks(marks_per_change) {
    database.change(rules.no_caller(), (state, _) => state.archive.mark(stream, records))
  }
}
