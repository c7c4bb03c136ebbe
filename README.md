# Inherited Container Files

An HTTP service on Postgres that follows container images through their parents. Teams submit each
image's layers, and maintainers flag faulty editions of a file. It reports where the file is still
visible, merely buried or already replaced, which layer introduced it, and who should rebuild first.

## Running it

Build it with `stet build`, which writes tmp/main. It needs Postgres 14 or later, and creates its own
tables. Any number of copies can share a database.

    export ADMIN_TOKEN=$(openssl rand -hex 16)
    DATABASE_URL=postgres://app@localhost/app tmp/main &

To try it without a database of your own, run `kit/bin/with-database tmp/main &` instead. HOST and
PORT default to 127.0.0.1 and 8080, and QUOTA_MB, which is what each account may store, to 100000.

    api() { curl -s "127.0.0.1:8080$1" -H "Authorization: Bearer $ADMIN_TOKEN" ${2:+--json "$2"}; echo; }
    bad=sha256:$(echo faulty | sha256sum | cut -c1-64)

    api /images '{"name": "base", "layers": [{"changes": [
      {"op": "put", "path": "/lib/libssl.so", "edition": "'$bad'"}]}]}'
    api /images '{"name": "slim", "parent": 1, "layers": [{"changes": [
      {"op": "hide", "path": "/lib"}]}]}'
    api /images '{"name": "app", "parent": 2, "layers": [{"note": "COPY --from=base", "changes": [
      {"op": "copy", "image": 1, "from": "/lib/libssl.so", "to": "/app/tls.so"}]}]}'
    api /flags '{"file": "libssl.so", "editions": ["'$bad'"], "reason": "It leaks keys."}'

    api /flags/1/images         # visible in base and app, and buried in slim
    api /flags/1/rebuild-order  # base, and then app
    api /images/3/clearance     # {"cleared":false,"flags":[{"flag":1,"status":"visible"}]}

## Routes

All but /healthz need a bearer token. ADMIN_TOKEN is the first maintainer's.

| Route | What it does |
|-|-|
| `POST /accounts` | A maintainer adds an account, with a `name`, and `team` or `maintainer` as its `role` |
| `POST /accounts/:id/token` | A maintainer issues its token, which ends the last one |
| `POST /images` | Submits an image, which the caller then owns |
| `POST /flags`, `POST /flags/:id/withdraw` | A maintainer raises or withdraws a flag |
| `GET /accounts`, `/images?owner=&name=`, `/flags` | Lists them |
| `GET /images/:id`, `/images/:id/layers/:number`, `/flags/:id` | Shows one. Layers are numbered from 1 |
| `GET /images/:id/files?under=&fate=` | The image's final contents, or else its `buried` or `replaced` files |
| `GET /images/:id/clearance` | Whether it's `cleared`, and how it stands with each flag |
| `GET /flags/:id/images?status=&owner=` | Each image that has had the file, its `status`, and up to ten files that give it that |
| `GET /flags/:id/images/:image/files` | All of that image's flagged files |
| `GET /flags/:id/rebuild-order` | The images to rebuild, by `wave`, each with its owner and those it comes `after` |

Lists take a `limit`, and `after` for the last page's `next`. The rebuild order comes whole. A retry
that repeats an `idempotency-key` header doesn't add a second image or flag.

A file's `origin` is the layer that introduced it and its path there, and `placed_by` is the layer
that put it where it is. It's **visible** if it's in the final contents, **replaced** if another
edition is at its path, and **buried** if no file is. An image's `status` is the worst of its flagged
files': visible, then buried, then replaced. NOTES.md has the finer rules, and the limits.

## What's proved

These cover the calculations, for any input. They don't cover the SQL that feeds them or saves their
answers, or the code that joins them up.

- The nearest layer that mentions a path decides what's there. Hiding a directory hides everything
  inherited beneath it, and nothing else (src/layers.stet).
- A list of changes that's accepted writes and hides exactly what it says. A copy keeps the edition
  and the origin of each file that was found at its source (src/changes.stet).
- No file that a layer shipped is forgotten, each is called visible, buried or replaced by what's at
  its path in the end, and every difference from the parent is listed for saving (src/contents.stet).
- An image is cleared exactly when none of the visible editions that were found in it has a flag in
  force, among the flags that were found (src/clearance.stet).
- Of the exposed images that were found, each that still needs rebuilding gets the earliest wave
  that's after all such images that it's directly built from (src/rebuilds.stet).

## What's only tested

- Saving and finding files, flags and exposed images, each report's statuses and counts, and which
  submissions are refused. The whole server is compared with a plain model, on random images.
- That an image is saved whole or not at all, despite crashes, lost replies and callers at once.
- Who may do what, and the limits. test/ runs the built program on the largest image, and on about
  3,000 images in a lineage 500 layers deep.

At run time, the database checks that an image is newer than all that it's built from, which rules
out a cycle.
