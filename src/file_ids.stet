// Tells which file a path leads to. Two paths are one file just if they give the same FileId.
import file_details
import io

// A file, which is the same by any name or link. One that isn't there yet goes by its folder, and
// the name that it would have there.
pub data FileId {
  device: Int,
  inode: Int,
  is_regular: Bool,  // It's there, and isn't a folder, a pipe or a device.
  name_inside: List<u8>? = none,
}

pub fn FileId.of(stat: io.Stat) -> FileId {
  FileId { device: stat.device, inode: stat.inode, is_regular: stat.kind is :file }
}

// The file that's at a path now, if there is one.
pub fn existing(path: Path) -> FileId? {
  claim never uses files except [files.read]

  FileId.of(try io.stat(path))
}

// The file that's at a path, or that a save would make there. Returns none if the path can't be
// looked at, or has no folder to be in.
pub fn foreseen(path: Path) -> FileId? {
  claim never uses files except [files.read]

  {
    var target = path
    if io.stat_no_follow(path) is some(entry) {
      if entry.kind is not :link { return FileId.of(entry) }
      if existing(path) is some(found) { return found }

      // A save follows a link even if there's nothing at its end.
      target = file_details.resolve_link(path)
    }

    folder = try existing(target.parent() else ".")
    name = try target.name()
    some(FileId { ..folder, is_regular: false, name_inside: name.bytes })
  } catch _ {
    none
  }
}
