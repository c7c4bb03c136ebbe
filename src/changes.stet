// The lists of changes that teams submit, and the layers that they make.
import json { Json }
import ./layers { File, Layer, LayerId, Origin }
import ./paths { FilePath, directories_of }

// Only one spelling is allowed, so that the same bytes can't get past a flag under another.
pub type Edition = Text where is_digest(it), "must be sha256: and 64 lower-case hex digits"

fn is_digest(text: Str) -> Bool {
  digits = text.strip_prefix("sha256:") else return false
  digits.size == 64 and digits.bytes.all(digit => digit is '0'..='9' | 'a'..='f')
}

pub type Change = put(Put) | hide(Hide) | copy_from(CopyFrom)

pub Change is Json {
  tag = :member("op")
  copy_from as "copy"
}

// Adds a file, or replaces whatever was at its path.
pub data Put { path: FilePath, edition: Edition }

// Hides an inherited file, or a directory with everything beneath it.
pub data Hide { path: FilePath }

// Copies a file from another image's final contents, or else all the files beneath a directory.
pub data CopyFrom { image: Int, from: FilePath, to: FilePath }

pub data Source { image: Int, path: Text }

pub fn CopyFrom.source(self) -> Source { Source { image: @image, path: @from } }

// The visible files at or beneath each source, by their paths there.
pub type Sources = Map<Source, Map<Text, File>>

pub fn CopyFrom.files(self, sources: Sources) -> read Map<Text, File> {
  sources.get(@source()) else panic("every copy's source has been looked up")
}

pub table Problem | message: Literal {
  written_twice   | "writes a path that this layer has already written"
  beneath_file    | "writes beneath a file of the same layer"
  file_at_root    | "writes a file at /, which is a directory"
  path_too_long   | "copies a file to a path that's too long or too deep"
  nothing_to_copy | "copies from an image that has no file there, or doesn't exist"
}

// `change` is a position in the layer's list, from 0.
pub data Refused { change: Int, problem: Problem }

// Changes that contradict each other are refused, so their order never matters.
pub fn to_layer(id: LayerId, changes: [Change], sources: Sources) -> Layer {
  var draft = Draft { id }
  for at, change in changes {
    match change {
      :put(put) => draft.put(at, put)
      :hide(hide) => draft.layer.hidden.add(hide.path)
      :copy_from(copied) => draft.copy_in(at, copied, sources)
    }
  }

  for path, at in draft.written_by {
    if directories_of(path).any(directory => draft.layer.files.has(directory)) {
      fail Refused { change: at, problem: :beneath_file }
    }
  }

  take draft.layer
}

// `written_by` has the position of the change that wrote each path.
type Draft { id: LayerId, layer: Layer = Layer {}, written_by: Map<Text, Int> = Map() }

fn Draft.put(edit self, at: Int, put: Put) {
  origin = Origin { image: @id.image, layer: @id.layer, path: put.path }
  @write(at, put.path, File { edition: put.edition, origin, placed_by: @id })
}

fn Draft.copy_in(edit self, at: Int, copied: CopyFrom, sources: Sources) {
  files = copied.files(sources)
  if files.is_empty() { fail Refused { change: at, problem: :nothing_to_copy } }
  for path, file in files {
    destination = paths.moved(path, copied.from, copied.to)
    if not paths.is_valid(destination) { fail Refused { change: at, problem: :path_too_long } }
    @write(at, destination, File { edition: file.edition, origin: file.origin, placed_by: @id })
  }
}

fn Draft.write(edit self, at: Int, path: Text, take file: File) {
  if path == "/" { fail Refused { change: at, problem: :file_at_root } }
  if @layer.files.has(path) { fail Refused { change: at, problem: :written_twice } }
  @layer.files[path] = file
  @written_by[path] = at
}
