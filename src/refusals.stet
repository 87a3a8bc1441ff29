// Remembers a report that was past the data, so that it isn't believed once the data catches up.
import io
import system
import ./positions { Position }

// Tells one write of a file from the next. It leaves out the device and the time of the last change
// to the metadata, since a remount or a chmod isn't a write.
pub data Version { modified: system.FileTime, inode: Int }

pub fn Version.of(stat: io.Stat) -> Version {
  Version { modified: stat.modified, inode: stat.inode }
}

// A file's versions on either side of a read. What was read may belong to either.
pub data Versions { before: Version, after: Version }

pub type Refusal { position: Position, version: Version }

pub fn Refusal.new(position: Position, versions: Versions) -> Refusal {
  Refusal { position, version: versions.after }
}

// Whether this is the report that was refused, with no write before it was read again.
pub fn Refusal.covers(self, position: Position, versions: Versions) -> Bool {
  @position == position and @version == versions.before
}

// Whether one of these covers the position.
pub fn any_covers(all: Set<Refusal>, position: Position, versions: Versions) -> Bool {
  all.has(Refusal { position, version: versions.before })
}
