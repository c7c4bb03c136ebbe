// Which files show through a stack of layers.
part overwrites

import json { Json }
import ./paths { directories_of, is_beneath }

// An image's layers are numbered from 1.
pub data LayerId is Json { image: Int, layer: Int }

// The layer that introduced a file, and the path that it had there.
pub data Origin is Json { image: Int, layer: Int, path: Text }

// `placed_by` is the layer that put the file at its present path. That's its origin's, unless the
// file is a copy.
pub data File { edition: Text, origin: Origin, placed_by: LayerId }

// Hiding only applies to what's inherited, so a layer can empty a directory and fill it again.
pub data Layer { files: Map<Text, File> = Map(), hidden: Set<Text> = Set() }

// A layer mentions a path if it writes or hides that path, or a directory above it. It also does by
// writing beneath the path, which makes that a directory.
pub spec fn mentions(layer: Layer, path: Text) -> Bool {
  layer.files.has(path)
    or layer.hidden.has(path)
    or (any hidden in layer.hidden { is_beneath(path, hidden) })
    or (any written, _ in layer.files { is_beneath(path, written) or is_beneath(written, path) })
}

// The nearest layer that mentions a path decides what is there. The last layer is the nearest.
pub spec fn file_at(stack: [Layer], path: Text) -> File? {
  nearest = stack.last() else return none
  if mentions(nearest, path) { return nearest.files.get(path) }
  file_at(stack[..stack.size - 1], path)
}

// Returns the files that are visible from the top of `stack`. It looks at each file once, however
// many layers are above it.
pub fn flatten(stack: [Layer]) -> Map<Text, File> {
  claim every path: Text { result.get(path) == file_at(stack, path) }

  written = written_paths(stack)
  var visible = Map<Text, File>(), above = Mask {}
  for at, layer in reverse stack {
    invariant every path: Text { visible.get(path) == file_at(stack[at..], path) }
    invariant every path in written { above.masks(path) == any_mentions(stack[at..], path) }

    above.let_through(layer, edit visible)
    above.add(at, layer, written)
    prove every path: Text { visible.get(path) == file_at(stack[at..], path) } by {
      bottom_layer_shows_unless_mentioned(stack[at..], path)
    }
  }

  visible
}

spec fn any_mentions(stack: [Layer], path: Text) -> Bool {
  any layer in stack { mentions(layer, path) }
}

proof fn bottom_layer_shows_unless_mentioned(stack: [Layer], path: Text) {
  require stack.size > 0
  claim if any_mentions(stack[1..], path) {
    file_at(stack, path) == file_at(stack[1..], path)
  } else {
    file_at(stack, path) == stack[0].files.get(path) and file_at(stack[1..], path) is none
  }

  if stack.size > 1 {
    bottom_layer_shows_unless_mentioned(stack[..stack.size - 1], path)
  }
}

fn written_paths(stack: [Layer]) -> Set<Text> {
  claim every layer in stack {
    every path, _ in layer.files { result.has(path) }
  }

  var written = Set<Text>()
  for layer in stack {
    for path, _ in layer.files { written.add(path) }
  }

  written
}

// What some layers mention, each with the position of the lowest layer that does. So layers are
// added from the top down.
type Mask {
  // Written or hidden, which covers all that's beneath them too.
  trees: Map<Text, Int> = Map(),
  // Written beneath, which only covers a file of the same name.
  directories: Map<Text, Int> = Map(),
}

spec fn Mask.masks(self, path: Text) -> Bool {
  @trees.has(path) or @directories.has(path) or any tree, _ in @trees { is_beneath(path, tree) }
}

fn Mask.covers(self, path: Text) -> Bool {
  claim result == @masks(path)

  @trees.has(path)
    or @directories.has(path)
    or directories_of(path).any(directory => @trees.has(directory))
}

// Whether some entry that covers `path` has the position `at`.
spec fn Mask.marks(self, path: Text, at: Int) -> Bool {
  @trees.get(path) == at
    or @directories.get(path) == at
    or any tree, position in @trees { position == at and is_beneath(path, tree) }
}

fn Mask.lowest_mention(self, path: Text) -> Int? {
  claim if result is some(at) { @marks(path, at) }
  claim every at: Int {
    if @marks(path, at) { result is some(lowest) and lowest <= at }
  }

  var positions = directories_of(path).filter_map(directory => @trees.get(directory))
  if @trees.get(path) is some(at) { positions.push(at) }
  if @directories.get(path) is some(at) { positions.push(at) }
  positions.min()
}

fn Mask.let_through(self, layer: Layer, edit visible: Map<Text, File>) {
  claim every path: Text {
    visible.get(path)
      == if layer.files.has(path) and not @masks(path) {
        layer.files.get(path)
      } else {
        (old visible).get(path)
      }
  }

  for path, file in layer.files {
    if not @covers(path) { visible[path] = file }
  }
}

// A directory is only kept if some layer has written a file of its name, since deep paths would
// otherwise take many times their size in memory.
fn Mask.add(edit self, at: Int, layer: Layer, written: Set<Text>) {
  claim every path in written {
    @masks(path) == ((old self).masks(path) or mentions(layer, path))
  }

  claim every path in written {
    if mentions(layer, path) {
      @marks(path, at) and every other: Int {
        if @marks(path, other) { other == at or (old self).marks(path, other) }
      }
    } else {
      every other: Int { @marks(path, other) == (old self).marks(path, other) }
    }
  }

  for path in layer.hidden { @trees[path] = at }
  for path, _ in layer.files {
    invariant every tree: Text {
      @trees.get(tree)
        == if layer.hidden.has(tree) or (layer.files.has(tree) and not _rest.has(tree)) {
          at
        } else {
          (old @trees).get(tree)
        }
    }

    invariant every name in written {
      @directories.get(name)
        == if any done, _ in layer.files { not _rest.has(done) and is_beneath(done, name) } {
          at
        } else {
          (old @directories).get(name)
        }
    }

    @trees[path] = at
    @add_directories(at, path, written)
  }
}

fn Mask.add_directories(edit self, at: Int, path: Text, written: Set<Text>) {
  claim every name in written {
    @directories.get(name) == if is_beneath(path, name) { at } else { (old @directories).get(name) }
  }

  directories = directories_of(path)
  for done, directory in directories {
    invariant every name in written {
      @directories.get(name)
        == if directories[..done].has(name) { at } else { (old @directories).get(name) }
    }

    if written.has(directory) { @directories[directory] = at }
  }
}

// Hiding a directory takes away everything beneath it, and leaves every other file as it was.
pub proof fn hiding_is_exact(stack: [Layer], top: Layer, directory: Text, path: Text) {
  require top.files.is_empty()
  require top.hidden.has(directory), every hidden in top.hidden { hidden == directory }
  claim file_at(stack + [top], path)
    == if path == directory or is_beneath(path, directory) { none } else { file_at(stack, path) }
}

// An image is built on its parent's visible files, and not on each of its ancestors' layers. That
// gives the same files as one stack of all their layers would.
pub proof fn a_parent_stands_for_its_layers(
  inherited: [Layer],
  parent: Layer,
  added: [Layer],
  path: Text,
) {
  require parent.files.get(path) == file_at(inherited, path)
  claim file_at([parent] + added, path) == file_at(inherited + added, path)

  if added.size > 0 {
    a_parent_stands_for_its_layers(inherited, parent, added[..added.size - 1], path)
  }
}
