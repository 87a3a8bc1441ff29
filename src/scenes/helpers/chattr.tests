// The simulated disk has no immutable mark, so a mode stands for it. These providers then answer as
// Linux does, which test/immutable.py tries for real.
import file_details
import system { At, FsError }
import unix { Access, FileInfo, SystemError }

pub const immutable_mode = 0o1444

const eperm = 1
const eacces = 13

pub shared type MarkedInfo { errno: Int = eacces }

pub fn MarkedInfo.new() -> MarkedInfo { MarkedInfo {} }

pub MarkedInfo is FileInfo {
  forward stat, stat_of, id_of, open_parent, read_folder, read_names, read_link_in, disk_space
  forward get_attribute, read_attributes, has_writer_in, real_path_of, forget_causes
  forward are_new_files_private

  fn check_access(edit self, path: Path, access: Access) -> FileInfo.check_access {
    is_marked = access is :write
      and (file_details.metadata(path, true) catch _ { none })?.mode == immutable_mode
    @errno = if is_marked { eperm } else { eacces }
    if is_marked { :failed(:denied) } else { FileInfo.check_access(path, access) }
  }

  fn take_cause(self, _failure: FsError) -> SystemError? { SystemError { number: @errno } }
}

pub data MarkedFs {}

pub MarkedFs is Fs {
  forward begin, read, write, list, list_with_stat, stat_path, prefetch, mkdir, mkdir_above, rename

  fn remove(self, at: At) -> Fs.remove {
    is_marked = FileInfo.stat(at, false) is :ok(file) and file.mode == immutable_mode
    if is_marked { :failed(:denied) } else { Fs.remove(at) }
  }
}
