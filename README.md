# Inherited Container Files

An HTTP service on Postgres that follows container images through their parents. Teams submit each
image's layers, and maintainers flag faulty editions of a file. It reports where the file is still
visible, merely buried or already replaced, which layer introduced it, and who should rebuild first.

## Running it

Build it with `stet build`, which writes tmp/main. It needs Postgres 14 or later, and creates its own
tables. Any number of copies can share a database.

    export ADMIN_TOKEN=$(openssl rand -hex 16)
    DATABASE_URL=postgres://app@localhost/app tmp/main &

To try it without a database of your own, run `kit/bin/with-database tmp/main &` instead. HOST and
PORT default to 127.0.0.1 and 8080, and QUOTA_MB, which is what each account may store, to 100000.

    api() { curl -s "127.0.0.1:8080$1" -H "Authorization: Bearer $ADMIN_TOKEN" ${2:+--json "$2"}; echo; }
    bad=sha256:$(echo faulty | sha256sum | cut -c1-64)

    api /images '{"name": "base", "layers": [{"changes": [
      {"op": "put", "path": "/lib/libssl.so", "edition": "'$bad'"}]}]}'
    api /images '{"name": "slim", "parent": 1, "layers": [{"changes": [
      {"op": "hide", "path": "/lib"}]}]}'
    api /images '{"name": "app", "parent": 2, "layers": [{"note": "COPY --from=base", "changes": [
      {"op": "copy", "image": 1, "from": "/lib/libssl.so", "to": "/app/tls.so"}]}]}'
    api /flags '{"file": "libssl.so", "editions": ["'$bad'"], "reason": "It leaks keys."}'

    api /flags/1/images         # visible in base and app, and buried in slim
    api /flags/1/rebuild-order  # base, and then app
    api /images/3/clearance     # {"cleared":false,"flags":[{"flag":1,"status":"visible"}]}

## Following the rebuild plan

The plan has one step for each owner and name whose newest build exposes any flag in force, unless
it's retired. Ask for your own steps, and do those that are `ready`. To go on from the example above:

    api '/rebuild-plan?owner=admin'  # base is ready. app isn't, and comes after image 1
    api /images '{"name": "base", "layers": [{"changes": [
      {"op": "put", "path": "/lib/libssl.so", "edition": "sha256:'$(echo fixed | sha256sum | cut -c1-64)'"}]}]}'
    api '/rebuild-plan?owner=admin'  # app is ready, and is to use image 4 where it used 1
    api /images '{"name": "app", "parent": 2, "layers": [{"changes": [
      {"op": "copy", "image": 4, "from": "/lib/libssl.so", "to": "/app/tls.so"}]}]}'
    api /rebuild-plan                # {"steps":[]}

| A step's field | What to do with it |
|-|-|
| `image`, `flags` | This is your newest build, and the flags that are visible in it. Submit another of that name |
| `sources` | Wherever you built on or copied from `was`, take `use`. If you build on your own last build and it's exposed, start again from these |
| `introduces_fault` | If it's true, a flagged file came from a build of this name, so new sources won't be enough. Replace or remove it. `/flags/:id/images/:image/files` says where it is |
| `ready`, `after` | Start if you're ready. Otherwise wait until the images in `after` have been rebuilt, and ask again, since `use` will have changed. If you aren't ready and `after` is empty, a `use` is retired and exposed (see below) |
| `cycle` | These steps wait for each other, so none is ready. Agree with their owners on who breaks it, by submitting a build that isn't exposed |
| `wave` | The round that your step comes in. Steps are sorted by it, and then by image id |

A step doesn't list your own earlier build that isn't exposed, nor what that was made from. If it's
your base, go on from it.

**Give each version that's in use its own name,** such as `python-3.8`. A name has one newest build, so
a clean 3.12 would take an exposed 3.8 out of the plan and the rebuild order. The newest is the last
to be saved, so of two builds that are sent together, either may become the newest.

Your step goes away once your newest build isn't exposed. `owner` only picks your steps out of the
whole plan, so `after` may name other teams' images.

For an urgent fix, add `flag=N`. Then only that flag counts, even if it's withdrawn, so a build that
you're told to use may still expose another.

## Retiring a name

If you've stopped building a name, retire it by the id of its newest build. Only its owner can. To go
on from the examples above:

    api /images '{"name": "demo", "parent": 1, "layers": [{"changes": []}]}'  # image 6 gets a step
    curl -s -X POST 127.0.0.1:8080/images/6/retire -H "Authorization: Bearer $ADMIN_TOKEN"
    api /rebuild-plan  # {"steps":[]}
    api /retired       # image 6

The name is then out of the plan, even for later flags, until you submit another build of it. If
that's already happened, you get 409 and `not_newest`. Its builds can still be read, built on and
copied from, and their clearance, flags' reports and the rebuild order don't change.

Retiring fixes nothing, so **a step isn't `ready` while a build that it's told to use is retired and
exposed.** That build isn't in its `after`, `cycle` or `wave`, since nobody is going to rebuild it. If
the step is yours, look for a `use` that `/retired` lists and that isn't cleared. Move to another
source, or ask its owner for a new build.

## Routes

All but /healthz need a bearer token. ADMIN_TOKEN is the first maintainer's.

| Route | What it does |
|-|-|
| `POST /accounts` | A maintainer adds an account, with a `name`, and `team` or `maintainer` as its `role` |
| `POST /accounts/:id/token` | A maintainer issues its token, which ends the last one. A submission that was sent before then may still be saved. For the admin's, change ADMIN_TOKEN |
| `POST /images` | Submits an image, which the caller then owns |
| `POST /images/:id/retire` | Its owner retires the name whose newest build this is. It takes no body, and can be repeated |
| `POST /flags`, `POST /flags/:id/withdraw` | A maintainer raises or withdraws a flag |
| `GET /accounts`, `/images?owner=&name=`, `/flags` | Lists them |
| `GET /retired` | Lists the newest build of each name that's now retired |
| `GET /images/:id`, `/images/:id/layers/:number`, `/flags/:id` | Shows one. Layers are numbered from 1 |
| `GET /images/:id/files?under=&fate=` | The image's final contents, or else its `buried` or `replaced` files |
| `GET /images/:id/clearance` | Whether it's `cleared`, and how it stands with each flag |
| `GET /flags/:id/images?status=&owner=` | Each image that has had the file, its `status`, and up to ten files that give it that |
| `GET /flags/:id/images/:image/files` | All of that image's flagged files |
| `GET /flags/:id/rebuild-order` | The images to rebuild, by `wave`, each with its owner and those it comes `after` |
| `GET /rebuild-plan?flag=&owner=` | The names to rebuild, for all flags, and the builds that each should move to |

Lists take a `limit`, and `after` for the last page's `next`. The rebuild order and the plan come
whole. An `owner` that isn't exactly an account's name gets 404, with `owner` as its `field`. A retry
that repeats an `idempotency-key` header doesn't add a second image or flag.

Paging can miss an image that's being saved, since it may get a lower id than one that you've already
been sent. To see it, start again from the first page.

A file's `origin` is the layer that introduced it and its path there, and `placed_by` is the layer
that put it where it is. It's **visible** if it's in the final contents, **replaced** if another
edition is at its path, and **buried** if no file is. An image's `status` is the worst of its flagged
files': visible, then buried, then replaced. NOTES.md has the finer rules, and the limits.

The service never sees an image's bytes. It takes digests and lists of changes on trust, so a
clearance is only as true as what the teams submitted.

To copy one file, give its full path as `to`. Unlike Docker's `COPY`, a copy that would put a file
where a directory is gets 422, with the code `onto_directory`. If you mean to replace the directory,
hide it too.

**Give full, real paths, or an image can be cleared wrongly.** The service doesn't know of empty
directories, and doesn't follow links. A file that's copied to an empty /tmp is taken to be /tmp
itself, and is called buried once anything is written beneath that. A copy through a link takes just
the link, and none of the flagged files that it leads to.

**An image that was saved before that rule may have such a copy.** It keeps its answers, so the
directory's files are called buried, and it may be cleared while the real image exposes a fault. So
may images that are built on it or copy from it. Submitting its layers again shows whether it has one,
since they're then refused, even with the same `idempotency-key`.

## How large the reports can get

A request for the rebuild order or the plan may take 10 minutes and 2 GiB. Each copy of the service
reads for four of them at a time, and the rest wait, within those 10 minutes. These times are for
1,000 names that are built daily, on four cores that Postgres shares.

- **The rebuild order** has a step for every exposed build of a name that isn't fixed yet. A year's
  365,000 steps take 8 s, or 30 s for eight callers at once. Two million take a minute, and **it gets
  507 somewhere between two and three million steps,** until some of those names are fixed.
- **The plan** reads each name's newest build, the earlier builds of that name that it's made from,
  and their ancestors. Other old builds add little, so eight teams at once wait about a second after
  a year. If every name is built on its own last build, or copies from it, they all count. A year of
  those takes 8 s with one flagged file in each, and two minutes with 50, or over four for eight
  callers. At that rate, **it gets 504 at about 40 million flagged files in those builds for eight
  callers, or 90 million for one.** Building a name afresh from its sources takes its old builds out.

## What's proved

Each of these is about one calculation, and holds for any input unless that calculation panics. The
SQL that finds its input or saves its answer is only tested, and so is the code that passes one
calculation's answer to the next.

- The nearest layer that mentions a path decides what's there, however the layers are split between
  an image and its parents. Hiding a directory hides everything inherited beneath it, and nothing
  else (src/layers.stet).
- A layer that's accepted writes and hides exactly what its changes say. A copy keeps the edition and
  the origin of each file that was found at its source (src/changes.stet).
- Taken by itself, a layer is refused exactly when it writes a path twice, writes beneath one of its
  own files or at /, copies nothing, or copies to a path that isn't allowed. The refusal names a change
  that has that problem. Which paths are allowed is only tested.
- Once layers are past those checks and the checks on size, they're refused exactly when a copy would
  put a file in place of a directory. So a copy only buries a file by writing beneath it
  (src/new_images.stet). Only a directory that has a visible file counts, so a copy onto an empty one isn't
  refused. The checks on size are only tested, as is which refusal you get and which copy it names.
- No file that a layer shipped is forgotten. Each is called visible, buried or replaced by what's at
  its path in the end. Its `origin` and `placed_by` are from the last time that its edition was put at
  that path (src/contents.stet).
- An image only saves how it differs from its parent, and that loses nothing, however many ancestors
  it has. Every file reads back with its fate, `origin` and `placed_by`, and a flag's counts of visible,
  buried and replaced files are right (src/lineages.stet). The proof uses a description of the two
  queries that read them, and not the SQL itself.
- Given an image's files and the flags on them, it's cleared exactly when no visible file has a flag
  in force. Its `flags` are just the flags in force whose files it has had, each with the worst fate
  (src/clearance.stet).

The rest take as given which images are exposed, what each is built from, which is each name's newest
build, and which were retired. Finding those out is only tested.

- In the rebuild order, an image comes `after` just those that it's directly built from and that are
  in the order too. It gets the earliest wave that's later than theirs (src/orders.stet). That's
  about the very builds that it was made from, and not newer ones of the same names.
- The plan has exactly one step for each name whose newest build is exposed and isn't retired, and no
  other (src/plans.stet).
- A step has all of its sources and no others, and each `use` is the newest build of that source's
  name (src/sources.stet). NOTES.md says what counts as a source.
- A step is `ready` exactly when no `use` is exposed, whether or not it's retired. `after` has each
  `use` that's exposed and isn't retired, and nothing else.
- A step's wave is later than that of each step it waits for, unless they share a wave and a `cycle`
  that lists both (src/waves.stet). This rests on a library's ordering of the steps, which is checked
  on every call. That a `cycle` has just the steps that wait for each other, and that no wave is later
  than it need be, are only tested.

## What's only tested

- That the SQL does what those proofs suppose: saving and finding files, lineages, flags and exposed
  images, choosing a report's status and files, and finding an image's newest build and whether it
  `introduces_fault`. The whole server is compared with a plain model, on two teams' random images
  and three flags, one of which is withdrawn.
- The rest of the plan: choosing which builds to read, finding which of those are exposed, a step's
  `flags` and `introduces_fault`, the two options, that its lists are in order with no repeats, and
  that it shows one moment. It's compared with the plain model, and its cycles and waves are tried on
  every way that four steps can wait for each other.
- Retiring a name: that only its owner can, the order of the refusals, what `/retired` lists, and that
  no image, clearance or report changes. These are compared with the plain model. It's also tried
  during a crash, and at the same time as a new build.
- That an image is saved whole or not at all, despite crashes and lost replies, and that callers at
  the same time never see part of one. The gate tries a sample of the faults and orders.
- That an unknown `owner` gets 404, on drawn names that nearly match an account's.
- Who may do what, that no route adds rows to a saved image, and that generated requests get no 500.
- The limits. test/ runs the built program on the largest images, and on about 3,000 images in a
  lineage 500 layers deep.
- That the plan is quick for 2,000 names of ten builds each and 50 flags, in one chain or one cycle.
  On four cores it takes about half a second, or 2 s if every build has 50 flagged files at paths of
  its own.
- That the plan only reads the files of builds that can change it, and that both reports are right for
  eight callers at once after a year of daily builds of 1,000 names. The gate doesn't run the larger
  scripts, in slow/. To run one, give it the PROGRAM, PORT, URL and DATABASE_URL that test/'s get.
- That a change is counted toward the limits as just what it writes, and that the database grows by
  at most half as much again as a team is charged. That's measured on Postgres 15.
- That large images don't slow down work on small ones, and that a crowd of submissions leaves room
  for other callers. Those scripts need `psql`, as do several others.

## What's checked at run time

The database refuses these, whichever program sends them:

- Updating or deleting any row of an image, its layers, its lineage, its dependencies or its files.
- Deleting a flag, or changing it in any way but to withdraw it.
- A `truncate` of any of those tables.
- An image that isn't newer than all that it's built from, which rules out a cycle.
- A token for the admin, who only has ADMIN_TOKEN.

It doesn't stop another program from adding rows to a saved image. In this program, the compiler
checks that only the six functions listed in src/main.stet write to the database.
