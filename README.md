# Inherited Container Files

An HTTP service on Postgres that follows container images through their parents. Teams submit each
image's layers, and maintainers flag faulty editions of a file. It reports where the file is still
visible, merely buried or already replaced, which layer introduced it, and who should rebuild first.

## Running it

Build it with `stet build`, which writes tmp/main. It needs Postgres 14 or later, and creates its own
tables. Any number of copies can share a database.

    export ADMIN_TOKEN=$(openssl rand -hex 16)
    DATABASE_URL=postgres://app@localhost/app tmp/main &

To try it without a database of your own, run `kit/bin/with-database tmp/main &` instead. HOST and
PORT default to 127.0.0.1 and 8080, and QUOTA_MB, which is what each account may store, to 100000.

    api() { curl -s "127.0.0.1:8080$1" -H "Authorization: Bearer $ADMIN_TOKEN" ${2:+--json "$2"}; echo; }
    bad=sha256:$(echo faulty | sha256sum | cut -c1-64)

    api /images '{"name": "base", "layers": [{"changes": [
      {"op": "put", "path": "/lib/libssl.so", "edition": "'$bad'"}]}]}'
    api /images '{"name": "slim", "parent": 1, "layers": [{"changes": [
      {"op": "hide", "path": "/lib"}]}]}'
    api /images '{"name": "app", "parent": 2, "layers": [{"note": "COPY --from=base", "changes": [
      {"op": "copy", "image": 1, "from": "/lib/libssl.so", "to": "/app/tls.so"}]}]}'
    api /flags '{"file": "libssl.so", "editions": ["'$bad'"], "reason": "It leaks keys."}'

    api /flags/1/images         # visible in base and app, and buried in slim
    api /flags/1/rebuild-order  # base, and then app
    api /images/3/clearance     # {"cleared":false,"flags":[{"flag":1,"status":"visible"}]}

## Routes

All but /healthz need a bearer token. ADMIN_TOKEN is the first maintainer's.

| Route | What it does |
|-|-|
| `POST /accounts` | A maintainer adds an account, with a `name`, and `team` or `maintainer` as its `role` |
| `POST /accounts/:id/token` | A maintainer issues its token, which ends the last one. For the admin's, change ADMIN_TOKEN |
| `POST /images` | Submits an image, which the caller then owns |
| `POST /flags`, `POST /flags/:id/withdraw` | A maintainer raises or withdraws a flag |
| `GET /accounts`, `/images?owner=&name=`, `/flags` | Lists them |
| `GET /images/:id`, `/images/:id/layers/:number`, `/flags/:id` | Shows one. Layers are numbered from 1 |
| `GET /images/:id/files?under=&fate=` | The image's final contents, or else its `buried` or `replaced` files |
| `GET /images/:id/clearance` | Whether it's `cleared`, and how it stands with each flag |
| `GET /flags/:id/images?status=&owner=` | Each image that has had the file, its `status`, and up to ten files that give it that |
| `GET /flags/:id/images/:image/files` | All of that image's flagged files |
| `GET /flags/:id/rebuild-order` | The images to rebuild, by `wave`, each with its owner and those it comes `after` |

Lists take a `limit`, and `after` for the last page's `next`. The rebuild order comes whole. A retry
that repeats an `idempotency-key` header doesn't add a second image or flag.

A file's `origin` is the layer that introduced it and its path there, and `placed_by` is the layer
that put it where it is. It's **visible** if it's in the final contents, **replaced** if another
edition is at its path, and **buried** if no file is. An image's `status` is the worst of its flagged
files': visible, then buried, then replaced. NOTES.md has the finer rules, and the limits.

The service never sees an image's bytes. It takes digests and lists of changes on trust, so a
clearance is only as true as what the teams submitted.

To copy one file, give its full path as `to`. Unlike Docker's `COPY`, a copy that would put a file
where a directory is gets 422, with the code `onto_directory`. If you mean to replace the directory,
hide it too.

**An image that was saved before that rule may have such a copy.** It keeps its answers, so the
directory's files are called buried, and it may be cleared while the real image exposes a fault. So
may images that are built on it or copy from it. Submitting its layers again shows whether it has one.

## What's proved

These cover the calculations, for any input, whenever a calculation doesn't panic. They don't cover
the SQL that feeds them or saves their answers, or the handlers that join them up.

- The nearest layer that mentions a path decides what's there, however the layers are split between
  an image and its parents. Hiding a directory hides everything inherited beneath it, and nothing
  else (src/layers.stet).
- A list of changes that's accepted writes and hides exactly what it says. A copy keeps the edition
  and the origin of each file that was found at its source (src/changes.stet).
- Taken by itself, a list of changes is refused exactly when it writes a path twice, writes beneath
  one of its own files or at /, copies nothing, or copies to a path that isn't allowed. The refusal
  names a change that has that problem. Which paths are allowed is only tested, as are the limits on
  size.
- Layers that pass those checks and the limits on size are refused exactly when a copy would write a
  file where a directory is. So a copy only buries a file by writing beneath it (src/builds.stet).
  The refusal's code, the copy that it names, and that any other refusal comes first are only tested.
- No file that a layer shipped is forgotten, and each is called visible, buried or replaced by what's
  at its path in the end. Whichever it is, its origin and placing layer are those of the last file of
  that edition that was put at that path (src/contents.stet).
- Saving only an image's differences loses nothing, in a lineage of any length. Taking the nearest
  row for each path and edition gives back every file's fate, origin and placing layer, and adding up
  `fate` less `was` gives the number of flagged files with each fate (src/lineages.stet). That proof
  uses the real code that makes and loads rows, but a description of the two queries.
- An image is cleared exactly when none of the visible editions that were found in it has a flag in
  force, among the flags that were found. Its `flags` are just those in force whose editions were
  found, each with the worst fate (src/clearance.stet).
- Of the exposed images that were found, each that still needs rebuilding gets the earliest wave
  that's after all such images that it's directly built from. `after` has those images, and no
  others (src/rebuilds.stet). That's about the builds that it was made from, and not newer ones of
  the same names (see NOTES.md).

## What's only tested

- That the SQL does what those proofs suppose: saving and finding files, lineages, flags and exposed
  images, choosing a report's status and files, and finding an image's newest build and whether it
  `introduces_fault`. The whole server is compared with a plain model, on two teams' random images
  and three flags, one of which is withdrawn.
- That an image is saved whole or not at all, despite crashes and lost replies, and that callers at
  the same time never see part of one. The gate tries a sample of the faults and orders.
- Who may do what, that no route adds rows to a saved image, and that generated requests get no 500.
- The limits. test/ runs the built program on the largest images, and on about 3,000 images in a
  lineage 500 layers deep.
- That large images don't slow down work on small ones, and that a crowd of submissions leaves room
  for other callers. Those scripts need `psql`.

## What's checked at run time

The database refuses these, whichever program sends them:

- Updating or deleting any row of an image, its layers, its lineage, its dependencies or its files.
- Deleting a flag, or changing it in any way but to withdraw it.
- A `truncate` of any of those tables.
- An image that isn't newer than all that it's built from, which rules out a cycle.
- A token for the admin, who only has ADMIN_TOKEN.

It doesn't stop another program from adding rows to a saved image. In this program, the compiler
checks that only the five functions listed in src/main.stet write to the database.
