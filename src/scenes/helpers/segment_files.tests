// Writes, marks and lists the site's segments.
import file_details
import server/scenarios { main_host, read_file, write_file }
import ./chattr { immutable_mode }
import ./machine { set_mode }

pub fn segment_path(number: Int) -> Text { "site/segments/{number}.seg" }

pub fn write_segment(number: Int, size: Int = 100) {
  write_file(segment_path(number), List.filled(size, u8('x')))
}

pub fn on_disk(newest: Int = 20) -> List<Int> {
  var numbers = List<Int>()
  for number in 0..=newest {
    if read_file(segment_path(number)) is not none { numbers.push(number) }
  }

  numbers
}

pub fn bytes_on_disk(newest: Int) -> Int {
  numbers(0, newest).sum(number => read_file(segment_path(number))?.size else 0)
}

pub fn numbers(first: Int, last: Int) -> List<Int> {
  List.filled_by(last - first + 1, index => first + index)
}

pub fn protect(number: Int) { set_mode("site/segments/{number}.seg", immutable_mode) }

pub const watcher_user = 5
pub const other_user = 7

// Only root may give a file away, or learn whether another user's file has a writer.
pub fn set_owner(number: Int, user: u8) {
  main_host().edit_disk(disk => disk.user = 0)
  main_host().run_function(() => {
    file_details.chown("site/segments/{number}.seg", Int(user), none) catch e { panic("{e}") }
  })

  main_host().edit_disk(disk => disk.user = watcher_user)
}
