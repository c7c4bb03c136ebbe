// Paths inside an image. Each has just one spelling, so they can be compared as text.

pub const max_bytes = 1024
pub const max_depth = 64

pub type FilePath = Text
  where is_valid(it),
    "must be absolute, with at most 1024 bytes and 64 parts, and no part that's empty, . or .."

pub fn is_valid(path: Str) -> Bool {
  if path == "/" { return true }
  rest = path.strip_prefix("/") else return false
  path.size <= max_bytes
    and path.count("/") <= max_depth
    and not path.contains("\0")
    and rest.split('/').all(part => part != "" and part != "." and part != "..")
}

// Whether `path` is inside `directory`, at any depth. So /usr/lib64 isn't beneath /usr/lib.
pub spec fn is_beneath(path: Str, directory: Str) -> Bool {
  0 < directory.size < path.size
    and path.starts_with(directory)
    and (directory == "/" or path[directory.size] == '/')
}

// Returns the directories that `path` is beneath, from the root down.
pub fn directories_of(path: Str) -> List<Str> {
  claim every directory: Text { result.has(directory) == is_beneath(path, directory) }

  var directories = List<Str>()
  for end in 1..path.size {
    if path[end] == '/' or (end == 1 and path[0] == '/') { directories.push(path[..end]) }
  }

  directories
}

// Where `path` ends up if `from`, which is that path or a directory above it, moves to `to`.
pub spec fn destination_of(path: Str, from: Str, to: Str) -> [u8] {
  if path.size <= from.size { return to.bytes }
  without_root(to) + path.bytes[without_root(from).size..]
}

spec fn without_root(directory: Str) -> [u8] {
  if directory == "/" { [] } else { directory.bytes }
}

pub fn moved(path: Str, from: Str, to: Str) -> Text {
  require path.starts_with(from)
  claim result.bytes == destination_of(path, from, to)

  if path == from { return to }
  below = if from == "/" { path } else { path[from.size..] }
  if to == "/" { below } else { to + below }
}
