// Limits an image's size. A short list of copies can stand for a great many files, so the limit on
// a request's body isn't enough.
import ./changes { Change, CopySources }
import ./contents { Contents }
import ./paths

pub const max_files = 200_000
pub const max_path_megabytes = 64

// Each file has two paths to count: its own, and its origin's.
pub data Footprint { files: Int = 0, path_bytes: Int = 0 }

pub fn Footprint.is_too_large(self) -> Bool {
  @files > max_files or @path_bytes > max_path_megabytes << 20
}

pub fn Footprint.add_file(edit self, path_bytes: Int) {
  @files += 1
  @path_bytes += path_bytes
}

// Counts what a change would write, before any of it is built.
pub fn Footprint.add_change(edit self, change: Change, sources: CopySources) {
  match change {
    :put(put) => @add_file(2 * put.path.size)
    :hide(_) => {}
    :copy_from(copied) => for path, file in copied.files(sources) {
      @add_file(paths.moved(path, copied.from, copied.to).size + file.origin.path.size)
    }
  }
}

// Buried and replaced files count, since they're still kept track of.
pub fn footprint_of(image: Contents) -> Footprint {
  var footprint = Footprint {}
  for place, file in image.shipped { footprint.add_file(place.path.size + file.origin.path.size) }
  footprint
}
