// The lists of changes that teams submit, and the layers that they make.
import json { Json }
import ./layers { File, Layer, LayerId, Origin }
import ./paths { FilePath, directories_of }

// Only one spelling is allowed, so that the same bytes can't get past a flag under another.
pub type Edition = Text where is_digest(it), "must be sha256: and 64 lower-case hex digits"

fn is_digest(text: Str) -> Bool {
  digits = text.strip_prefix("sha256:") else return false
  digits.size == 64 and digits.bytes.all(digit => digit is '0'..='9' | 'a'..='f')
}

pub type Change = put(Put) | hide(Hide)
pub Change is Json { tag = :member("op") }

// Adds a file, or replaces whatever was at its path.
pub data Put { path: FilePath, edition: Edition }

// Hides an inherited file, or a directory with everything beneath it.
pub data Hide { path: FilePath }

pub table Problem | message: Literal {
  written_twice   | "writes a path that this layer has already written"
  beneath_file    | "writes beneath a file of the same layer"
  file_at_root    | "writes a file at /, which is a directory"
}

// `change` is a position in the layer's list, from 0.
pub data Refused { layer: LayerId, change: Int, problem: Problem }

// Changes that contradict each other are refused, so their order never matters.
pub fn to_layer(id: LayerId, changes: [Change]) -> Layer {
  var layer = Layer {}, written_by = Map<Text, Int>()
  for at, change in changes {
    if change is :hide(hide) { layer.hidden.add(hide.path) }
    for (path, file) in files_written(id, change) {
      if path == "/" {
        fail Refused { layer: id, change: at, problem: :file_at_root }
      }

      if layer.files.has(path) {
        fail Refused { layer: id, change: at, problem: :written_twice }
      }

      layer.files[path] = file
      written_by[path] = at
    }
  }

  for path, at in written_by {
    if directories_of(path).any(directory => layer.files.has(directory)) {
      fail Refused { layer: id, change: at, problem: :beneath_file }
    }
  }

  layer
}

fn files_written(id: LayerId, change: Change) -> List<(Text, File)> {
  match change {
    :put(put) => {
      origin = Origin { image: id.image, layer: id.layer, path: put.path }
      [(put.path, File { edition: put.edition, origin, placed_by: id })]
    }
    :hide(_) => []
  }
}
