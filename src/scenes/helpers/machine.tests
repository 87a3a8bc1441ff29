// Changes the simulated machine's files, in the ways that server/scenarios has no call for.
import file_details
import io
import server/scenarios { main_host }

pub fn make_folder(path: Path) {
  main_host().run_function(() => io.make_folders(path) catch e { panic("{e}") })
}

pub fn move(from: Path, to: Path) {
  main_host().run_function(() => io.rename(from, to) catch e { panic("{e}") })
}

pub fn link(target: Path, at: Path) {
  main_host().run_function(() => file_details.make_symlink(target, at) catch e { panic("{e}") })
}

pub fn set_mode(path: Path, mode: Int) {
  main_host().run_function(() => file_details.chmod(path, mode) catch e { panic("{e}") })
}

pub fn remove_tree(path: Path) {
  main_host().run_function(() => io.remove_tree(path) catch e { panic("{e}") })
}
