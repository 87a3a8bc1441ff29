// Remembers a report that was past the data, so that it isn't believed once the data catches up.
import io
import system
import ./positions { Position }

// Tells one write of a file from the next. It leaves out the device and the time of the last change
// to the metadata, since a remount or a chmod isn't a write.
pub data Version { modified: system.FileTime, inode: Int }

pub fn Version.of(stat: io.Stat) -> Version {
  Version { modified: stat.modified, inode: stat.inode }
}

// A file's versions on either side of a read. What was read may belong to either.
pub data Versions { before: Version, after: Version }

// The positions that were past the data in one version of a file. At first there are none.
pub type Refusal { positions: Set<Position> = Set(), version: Version? = none }

pub fn Refusal.empty() -> Refusal { Refusal {} }

pub fn Refusal.new(positions: [Position], versions: Versions) -> Refusal {
  Refusal { positions: Set.of(positions), version: versions.after }
}

// Whether this position was refused, with no write before it was read again.
pub fn Refusal.covers(self, position: Position, versions: Versions) -> Bool {
  @has(position, versions.before)
}

pub fn Refusal.has(self, position: Position, version: Version) -> Bool {
  @version == version and @positions.has(position)
}
