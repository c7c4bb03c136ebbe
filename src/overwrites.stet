// Where a layer writes a file in place of a directory. A put may do that, and a copy may not.
part of layers

// Whether the layer at `at` finds a directory at `path`. It does if a file beneath that path shows
// through the layers below, once its own hides have been applied.
pub spec fn finds_directory(stack: [Layer], at: Int, path: Text) -> Bool {
  0 <= at < stack.size and any inner: Text {
    is_beneath(inner, path)
      and file_at(stack[..at], inner) is not none
      and not hides(stack[at], inner)
  }
}

spec fn hides(layer: Layer, path: Text) -> Bool {
  layer.hidden.has(path) or any hidden in layer.hidden { is_beneath(path, hidden) }
}

// Returns, for each layer, the paths at which it writes a file where it finds a directory. A file
// stays visible until a layer mentions it, so it's only compared with the next layer that does.
pub fn overwritten_directories(stack: [Layer]) -> List<Set<Text>> {
  claim result.size == stack.size
  claim every at in 0..stack.size {
    every path: Text {
      result[at].has(path) == (stack[at].files.has(path) and finds_directory(stack, at, path))
    }
  }

  written = written_paths(stack)
  var overwritten = List.filled(stack.size, Set<Text>()), above = Mask {}
  for at, layer in reverse stack {
    invariant overwritten.size == stack.size
    invariant at == 0 or every path in written { above.knows_next_mention(stack, at, path) }
    invariant every next in 0..stack.size {
      every directory: Text {
        overwritten[next].has(directory) == any done in at..stack.size {
          any path, _ in stack[done].files { is_written_over(stack, done, path, next, directory) }
        }
      }
    }

    above.find_overwritten(stack, at, edit overwritten)
    if at > 0 { above.add(at, layer, written) }  // Nothing lies under the bottom layer.
  }

  prove every at in 0..stack.size {
    every path: Text {
      overwritten[at].has(path) == (stack[at].files.has(path) and finds_directory(stack, at, path))
    }
  } by {
    directories_hold_files(stack, at, path)
  }

  overwritten
}

// Adds the directories that later layers write over while they hold a file of the layer at `at`.
fn Mask.find_overwritten(self, stack: [Layer], at: Int, edit overwritten: List<Set<Text>>) {
  proved require 0 <= at < stack.size == overwritten.size
  proved require every path, _ in stack[at].files { @knows_next_mention(stack, at + 1, path) }
  claim overwritten.size == stack.size
  claim every next in 0..stack.size {
    every directory: Text {
      overwritten[next].has(directory)
        == ((old overwritten)[next].has(directory)
          or any path, _ in stack[at].files { is_written_over(stack, at, path, next, directory) })
    }
  }

  files = stack[at].files
  for path, _ in files {
    invariant every next in 0..stack.size {
      every directory: Text {
        overwritten[next].has(directory)
          == ((old overwritten)[next].has(directory) or any done, _ in files {
            not _rest.has(done) and is_written_over(stack, at, done, next, directory)
          })
      }
    }

    if @lowest_mention(path) is some(next) {
      stack[next].add_written_over(path, edit overwritten[next])
    }
  }
}

fn Layer.add_written_over(self, path: Text, edit overwritten: Set<Text>) {
  claim every directory: Text {
    overwritten.has(directory)
      == ((old overwritten).has(directory) or writes_over(self, path, directory))
  }

  directories = directories_of(path)
  if @hidden.has(path) or directories.any(directory => @hidden.has(directory)) { return }
  for directory in directories {
    if @files.has(directory) { overwritten.add(directory) }
  }
}

// ## The proof

// The position of the first layer that mentions `path`, from `start` up.
spec fn next_mention(stack: [Layer], start: Int, path: Text) -> Int? {
  claim if result is some(next) {
    0 <= start <= next < stack.size and mentions(stack[next], path)
  }

  claim start < 0 or every at in start..(result else stack.size) { not mentions(stack[at], path) }

  if start < 0 or start >= stack.size { return none }
  if mentions(stack[start], path) { start } else { next_mention(stack, start + 1, path) }
}

spec fn Mask.knows_next_mention(self, stack: [Layer], start: Int, path: Text) -> Bool {
  next = next_mention(stack, start, path)
  (if next is some(at) { @marks(path, at) }) and every at: Int {
    if @marks(path, at) { next is some(lowest) and lowest <= at }
  }
}

// Whether `next` is the first layer after `at` to mention `path`, and does it by writing over
// `directory`.
spec fn is_written_over(stack: [Layer], at: Int, path: Text, next: Int, directory: Text) -> Bool {
  0 <= next < stack.size
    and next_mention(stack, at + 1, path) == next
    and writes_over(stack[next], path, directory)
}

// The layer writes a file at a directory of `path`, and doesn't hide `path`.
spec fn writes_over(layer: Layer, path: Text, directory: Text) -> Bool {
  is_beneath(path, directory) and layer.files.has(directory) and not hides(layer, path)
}

// Whether the layer at `at` writes `path`, and no other mentions it before `end`.
spec fn lasts(stack: [Layer], at: Int, end: Int, path: Text) -> Bool {
  0 <= at < end <= stack.size
    and stack[at].files.has(path)
    and every between in at + 1..end { not mentions(stack[between], path) }
}

proof fn shows_until_mentioned(stack: [Layer], end: Int, path: Text) {
  require 0 <= end <= stack.size
  claim (file_at(stack[..end], path) is not none)
    == any at in 0..end { lasts(stack, at, end, path) }

  if end > 0 { shows_until_mentioned(stack, end - 1, path) }
}

proof fn directories_hold_files(stack: [Layer], next: Int, directory: Text) {
  require 0 <= next < stack.size
  claim (stack[next].files.has(directory) and finds_directory(stack, next, directory))
    == any at in 0..stack.size {
      any path, _ in stack[at].files { is_written_over(stack, at, path, next, directory) }
    }

  prove every path: Text {
    if writes_over(stack[next], path, directory) {
      (file_at(stack[..next], path) is not none) == any at in 0..next {
        stack[at].files.has(path) and next_mention(stack, at + 1, path) == next
      }
    }
  } by {
    shows_until_mentioned(stack, next, path)
  }
}
