// A trial sends the same random requests to the server and to the model.
import random
import server/scenarios { TestClient }
import ../client { add_flag, add_team, admin, retire, submit }
import ../model { Build, Edit, Flag, Names }
import ./same_answers { owners }

// `world` and `flags` are what the model has been sent.
pub data Trial {
  rng: random.Rng,
  teams: Map<Text, TestClient>,
  world: Map<Int, Build> = Map(),
  flags: List<Flag> = [],
}

pub fn Trial.new(seed: u64) -> Trial {
  Trial { rng: random.new(seed), teams: Map.of(owners, owner => (copy owner, add_team(owner))) }
}

pub fn Trial.builds(self) -> List<Build> { @world.values() }

// ## Requests

pub fn Trial.raise_flag(edit self, texts: [Str]) {
  @flags.push(Flag { id: add_flag(texts), texts: texts.map(text => copy text) })
}

pub fn Trial.withdraw_some_flag(edit self) {
  at = @rng.below(@flags.size)
  expect admin().post("/flags/{@flags[at].id}/withdraw", "").status() == 200
  @flags[at].is_withdrawn = true
}

// Either team asks to retire one of the latest images, or one that isn't there yet.
pub fn Trial.retire_some_image(edit self) {
  (owner, id) = (owners[@rng.below(2)], (@world.keys().last() else 0) + 1 - @rng.below(8))
  expect retire(@teams[owner], id).status() == model.retire(edit @world, owner, id)
}

// Expects the model to accept or refuse the image as the server does.
pub fn Trial.submit(edit self, owner: Str, name: Str, parent: Int?, stack: [List<Edit>]) {
  reply = submit(@teams[owner], name, parent, stack.map(edits => edits.map(model.to_json)))
  id = if reply.status() == 201 { reply.int_at("id") } else { 0 }
  built = model.build(@world, id, owner, name, parent, stack) catch refusal {
    expect reply.status() == 422
    expect (reply.text_at("code") == "onto_directory") == (refusal is not :other)
    if refusal is :onto_directory(layer, change) {
      expect reply.text_at("field") == "layers[{layer}].changes[{change}]"
    }

    return
  }

  expect reply.status() == 201
  model.add(edit @world, built)
}

// ## Random images

// A parent is one of the `latest` images, though with `has_roots` a fifth of the images have none.
// The edits are those of one layer.
pub table Mix | latest: Int | has_roots: Bool | most_layers: Int | fewest_edits: Int
    | most_edits: Int {
  varied  | 3  | true  | 3 | 0 | 2
  small   | 8  | true  | 2 | 1 | 1
  tiny    | 12 | false | 1 | 1 | 1
  crowded | 3  | false | 5 | 1 | 2
}

// Either team submits it, under one of that many `names`.
pub fn Trial.submit_some_image(edit self, mix: Mix, names: Int) {
  builds = @builds()
  is_root = mix.has_roots and @rng.below(5) == 0
  parent = if is_root { none } else { @rng.choice(builds.last_items(mix.latest))?.id }
  stack = List.filled_by(1 + @rng.below(mix.most_layers), _ => some_layer(edit @rng, mix, builds))
  (owner, name) = (owners[@rng.below(2)], "image {@rng.below(names)}")
  @submit(owner, name, parent, stack)
}

fn some_layer(edit rng: random.Rng, mix: Mix, builds: [Build]) -> List<Edit> {
  size = mix.fewest_edits + rng.below(mix.most_edits - mix.fewest_edits + 1)
  List.filled_by(size, _ => match mix {
    :varied => some_varied_edit(edit rng, builds)
    :small | :tiny => some_small_edit(edit rng, builds)
    :crowded => some_crowded_edit(edit rng)
  })
}

// There are few names, so that paths often meet. Each starts with "a", to catch a wrong prefix.
pub fn some_path(edit rng: random.Rng) -> Names {
  names = ["a", "a.", "a0"]
  List.filled_by([0, 1, 1, 1, 2, 2, 2, 2, 2, 3, 3, 3][rng.below(12)], _ => copy names[rng.below(3)])
}

fn some_varied_edit(edit rng: random.Rng, builds: [Build]) -> Edit {
  kind = rng.below(10)
  if kind < 2 { return :hide(some_path(edit rng)) }
  if kind < 4 and rng.choice(builds) is some(source) {
    from = rng.choice(source.files)?.path else some_path(edit rng)
    return :copy_from(source.id, from.first_items(rng.below(4)), some_path(edit rng))
  }

  :put(some_path(edit rng), ["good", "bad", "worse"][rng.below(3)])
}

// There are two paths and few names, so faults come and go, and names often form cycles.
fn some_small_edit(edit rng: random.Rng, builds: [Build]) -> Edit {
  path: Names = ["{rng.below(2)}"]
  kind = rng.below(7)
  if kind < 2 { return :hide(path) }
  if kind < 4 and rng.choice(builds) is some(source) and rng.choice(source.files) is some(file) {
    return :copy_from(source.id, file.path, path)
  }

  :put(path, ["good", "bad", "bad", "worse", "worse"][rng.below(5)])
}

// A third of these are copies from the first image, of a file or of a directory.
fn some_crowded_edit(edit rng: random.Rng) -> Edit {
  path = List.filled_by(1 + rng.below(3), _ => copy ["a", "a0"][rng.below(2)])
  match rng.below(6) {
    0 | 1 => :hide(path.first_items(rng.below(8)))
    2 => :copy_from(1, ["file"], path)
    3 => :copy_from(1, ["directory"], path[1..])
    else => :put(path, "good")
  }
}
