// The lists of changes that teams submit, and the layers that they make.
import json { Json }
import ./layers { File, Layer, LayerId, Origin }
import ./paths { FilePath, destination_of, directories_of, is_beneath }

// Only one spelling is allowed, so that the same bytes can't get past a flag under another.
pub type Edition = Text where is_digest(it), "must be sha256: and 64 lower-case hex digits"

fn is_digest(text: Str) -> Bool {
  digits = text.strip_prefix("sha256:") else return false
  digits.size == 64 and digits.bytes.all(digit => digit is '0'..='9' | 'a'..='f')
}

pub type Change = put(Put) | hide(Hide) | copy_from(CopyFrom)

pub Change is Json {
  tag = :member("op")
  copy_from as "copy"
}

// Adds a file, or replaces whatever was at its path.
pub data Put { path: FilePath, edition: Edition }

// Hides an inherited file, or a directory with everything beneath it.
pub data Hide { path: FilePath }

// Copies a file from another image's final contents, or else all the files beneath a directory.
pub data CopyFrom { image: Int, from: FilePath, to: FilePath }

// The file or directory that a copy reads.
pub data CopySource { image: Int, path: Text }

pub fn CopyFrom.source(self) -> CopySource { CopySource { image: @image, path: @from } }

// The visible files at or beneath each source, by their paths there.
pub type CopySources = Map<CopySource, Map<Text, File>>

pub fn CopyFrom.files(self, sources: CopySources) -> read Map<Text, File> {
  sources.get(@source()) else panic("every copy's source has been looked up")
}

pub table Problem | message: Literal {
  written_twice   | "writes a path that this layer has already written"
  beneath_file    | "writes beneath a file of the same layer"
  file_at_root    | "writes a file at /, which is a directory"
  path_too_long   | "copies a file to a path that's too long or too deep"
  nothing_to_copy | "copies from an image that has no file there, or doesn't exist"
}

// `change` is a position in the layer's list, from 0.
pub data Refused { change: Int, problem: Problem }

// A file that's put originates in that layer.
spec fn is_put(file: File, put: Put, id: LayerId) -> Bool {
  file.edition == put.edition
    and file.placed_by == id
    and file.origin == Origin { image: id.image, layer: id.layer, path: put.path }
}

// A copied file keeps its edition and its origin under any new name.
spec fn is_copy(file: File, original: File, id: LayerId) -> Bool {
  file.edition == original.edition and file.origin == original.origin and file.placed_by == id
}

spec fn is_carried_out(
  change: Change,
  id: LayerId,
  sources: CopySources,
  files: Map<Text, File>,
) -> Bool {
  match change {
    :put(put) => files.get(put.path) is some(file) and is_put(file, put, id)
    :hide(_) => true
    :copy_from(copied) => sources.get(copied.source()) is some(originals)
      and every path, original in originals {
        any destination, file in files {
          destination.bytes == destination_of(path, copied.from, copied.to)
            and is_copy(file, original, id)
        }
      }
  }
}

spec fn writes(change: Change, id: LayerId, sources: CopySources, path: Text, file: File) -> Bool {
  match change {
    :put(put) => path == put.path and is_put(file, put, id)
    :hide(_) => false
    :copy_from(copied) => sources.get(copied.source()) is some(originals)
      and any from, original in originals {
        path.bytes == destination_of(from, copied.from, copied.to) and is_copy(file, original, id)
      }
  }
}

// Whether a change asks for a file at `path`.
spec fn targets(change: Change, sources: CopySources, path: Text) -> Bool {
  match change {
    :put(put) => path == put.path
    :hide(_) => false
    :copy_from(copied) => sources.get(copied.source()) is some(originals)
      and any from, _ in originals { path.bytes == destination_of(from, copied.from, copied.to) }
  }
}

// Whether a change is a copy that writes a file at `path`.
pub spec fn copies_to(change: Change, sources: CopySources, path: Text) -> Bool {
  change is :copy_from(_) and targets(change, sources, path)
}

spec fn any_targets(changes: [Change], sources: CopySources, path: Text) -> Bool {
  any change in changes { targets(change, sources, path) }
}

// Whether a copy sends two of its own files to one path.
spec fn collides(change: Change, sources: CopySources) -> Bool {
  change is :copy_from(copied)
    and sources.get(copied.source()) is some(originals)
    and any one, _ in originals {
      any other, _ in originals {
        one != other
          and destination_of(one, copied.from, copied.to)
            == destination_of(other, copied.from, copied.to)
      }
    }
}

// Whether a change has this problem, whatever else is in its list.
spec fn is_faulty(change: Change, sources: CopySources, problem: Problem) -> Bool {
  match problem {
    :written_twice => collides(change, sources)
    :beneath_file => false
    :file_at_root => targets(change, sources, "/")
    :path_too_long => change is :copy_from(_)
      and any path: Text { targets(change, sources, path) and not paths.is_valid(path) }
    :nothing_to_copy => change is :copy_from(copied)
      and sources.get(copied.source()) is some(originals)
      and originals.is_empty()
  }
}

spec fn repeats(changes: [Change], sources: CopySources, at: Int) -> Bool {
  0 <= at < changes.size and any path: Text {
    targets(changes[at], sources, path) and any_targets(changes[..at], sources, path)
  }
}

spec fn is_beneath_file(change: Change, changes: [Change], sources: CopySources) -> Bool {
  any path: Text {
    targets(change, sources, path) and any above: Text {
      is_beneath(path, above) and any_targets(changes, sources, above)
    }
  }
}

// Whether the change at position `at` has this problem.
spec fn has_problem(changes: [Change], sources: CopySources, at: Int, problem: Problem) -> Bool {
  change = changes.get(at) else return false
  is_faulty(change, sources, problem)
    or (problem is :written_twice and repeats(changes, sources, at))
    or (problem is :beneath_file and is_beneath_file(change, changes, sources))
}

// Changes that contradict each other are refused, so their order never matters.
pub fn to_layer(id: LayerId, changes: [Change], sources: CopySources) -> Layer {
  // No file is lost, and none is made up.
  claim if succeeds {
    every change in changes { is_carried_out(change, id, sources, result.files) }
  }

  claim if succeeds {
    every path, file in result.files {
      any change in changes { writes(change, id, sources, path, file) }
    }
  }

  claim if succeeds {
    every path: Text {
      result.hidden.has(path)
        == any change in changes { change is :hide(hide) and hide.path == path }
    }
  }

  // A refusal names a change that really has that problem, so a list that has none is accepted.
  claim if fails refused {
    has_problem(changes, sources, refused.change, refused.problem)
  }

  // A list that has any problem is refused.
  claim if succeeds {
    every at in 0..changes.size {
      every problem: Problem { not has_problem(changes, sources, at, problem) }
    }
  }

  var draft = Draft { id }
  for at, change in changes {
    invariant draft.id == id
    invariant every done in changes[..at] { is_carried_out(done, id, sources, draft.layer.files) }
    invariant every path: Text {
      draft.layer.files.has(path) == any_targets(changes[..at], sources, path)
    }

    invariant every path: Text { draft.written_by.has(path) == draft.layer.files.has(path) }
    invariant every path, writer in draft.written_by {
      0 <= writer < at and targets(changes[writer], sources, path)
    }

    invariant every done in 0..at { not repeats(changes, sources, done) }
    invariant every done in changes[..at] {
      every problem: Problem { not is_faulty(done, sources, problem) }
    }

    match change {
      :put(put) => draft.put(at, put)
      :hide(hide) => draft.layer.hidden.add(hide.path)
      :copy_from(copied) => draft.copy_in(at, copied, sources)
    }
  }

  for path, at in draft.written_by {
    if directories_of(path).any(directory => draft.layer.files.has(directory)) {
      fail Refused { change: at, problem: :beneath_file }
    }
  }

  take draft.layer
}

// Returns the position of the first copy that writes a file at any of these paths.
pub fn find_copy_to(changes: [Change], sources: CopySources, wanted: Set<Text>) -> Int? {
  claim if result is some(at) {
    0 <= at < changes.size and any path in wanted { copies_to(changes[at], sources, path) }
  }

  claim every at in 0..(result else changes.size) {
    every path in wanted { not copies_to(changes[at], sources, path) }
  }

  if wanted.is_empty() { return none }
  changes.find_where(change => {
    change is :copy_from(copied)
      and copied.files(sources)
        .any((path, _) => wanted.has(paths.moved(path, copied.from, copied.to)))
  })
}

// `written_by` has the position of the change that wrote each path.
type Draft { id: LayerId, layer: Layer = Layer {}, written_by: Map<Text, Int> = Map() }

spec fn Draft.keeps(self, before: Draft) -> Bool {
  @id == before.id
    and identical(@layer.hidden, before.layer.hidden)
    and every path, file in before.layer.files { @layer.files.get(path) == file }
}

// It has all that it had before, and what the change writes, and nothing else.
spec fn Draft.carries_on(self, before: Draft, change: Change, sources: CopySources) -> Bool {
  @keeps(before)
    and is_carried_out(change, @id, sources, @layer.files)
    and every path, file in @layer.files {
      before.layer.files.has(path) or writes(change, @id, sources, path, file)
    }
}

// Whether a change has this problem, by itself or with the files that are already written.
spec fn Draft.refuses(self, change: Change, sources: CopySources, problem: Problem) -> Bool {
  is_faulty(change, sources, problem)
    or (problem is :written_twice
      and any path, _ in @layer.files { targets(change, sources, path) })
}

// It has noted that the change at `at` wrote just the paths that it asks for.
spec fn Draft.records(self, before: Draft, at: Int, change: Change, sources: CopySources) -> Bool {
  every path: Text {
    if targets(change, sources, path) {
      @layer.files.has(path) and @written_by.get(path) == at
    } else {
      @layer.files.has(path) == before.layer.files.has(path)
        and @written_by.get(path) == before.written_by.get(path)
    }
  }
}

fn Draft.put(edit self, at: Int, put: Put) {
  claim if succeeds { @carries_on(old self, :put(put), Map()) }

  origin = Origin { image: @id.image, layer: @id.layer, path: put.path }
  @write(at, put.path, File { edition: put.edition, origin, placed_by: @id })
}

fn Draft.copy_in(edit self, at: Int, copied: CopyFrom, sources: CopySources) {
  claim if succeeds { @carries_on(old self, :copy_from(copied), sources) }
  claim if succeeds { @records(old self, at, :copy_from(copied), sources) }
  claim if succeeds {
    every problem: Problem { not (old self).refuses(:copy_from(copied), sources, problem) }
  }

  claim if fails refused {
    refused.change == at and (old self).refuses(:copy_from(copied), sources, refused.problem)
  }

  files = copied.files(sources)
  if files.is_empty() { fail Refused { change: at, problem: :nothing_to_copy } }
  for path, file in files {
    invariant @keeps(old self)
    invariant every done, original in files {
      _rest.has(done) or any to, made in @layer.files {
        to.bytes == destination_of(done, copied.from, copied.to) and is_copy(made, original, @id)
      }
    }

    invariant every to, made in @layer.files {
      (old @layer.files).has(to) or writes(:copy_from(copied), @id, sources, to, made)
    }

    invariant every to: Text {
      if any done, _ in files {
        not _rest.has(done) and to.bytes == destination_of(done, copied.from, copied.to)
      } {
        @layer.files.has(to)
          and @written_by.get(to) == at
          and not (old @layer.files).has(to)
          and to != "/"
          and paths.is_valid(to)
      } else {
        @layer.files.has(to) == (old @layer.files).has(to)
          and @written_by.get(to) == (old @written_by).get(to)
      }
    }

    invariant every one, _ in files {
      every other, _ in files {
        _rest.has(one)
          or _rest.has(other)
          or one == other
          or destination_of(one, copied.from, copied.to)
            != destination_of(other, copied.from, copied.to)
      }
    }

    destination = paths.moved(path, copied.from, copied.to)
    if not paths.is_valid(destination) { fail Refused { change: at, problem: :path_too_long } }
    @write(at, destination, File { edition: file.edition, origin: file.origin, placed_by: @id })
  }
}

fn Draft.write(edit self, at: Int, path: Text, take file: File) {
  if path == "/" { fail Refused { change: at, problem: :file_at_root } }
  if @layer.files.has(path) { fail Refused { change: at, problem: :written_twice } }
  @layer.files[path] = file
  @written_by[path] = at
}
