# Inherited Container Files

This is an HTTP service, on Postgres, that finds the container images that still have a faulty file.
Teams submit each image's layers, and maintainers flag the faulty files. The service follows every
image through its parents and its copies. It reports where the file is still visible, which layer
introduced it, and who should rebuild first.

- An **image** has an optional parent and a list of layers, which put, hide or copy files.
- An **edition** is one version of a file, and is written as the SHA-256 digest of its bytes. A
  **flag** lists faulty editions, and is in force until it's withdrawn.
- A **name**, such as `base`, stands for a series of one account's images. Each of those is a **build**
  of that name, and the **newest** is the last to be saved. To rebuild, you submit another.
- A file is **visible** if it's in the image's final contents, **replaced** if another edition is at
  its path, and **buried** if no file is.
- An image is **exposed** while a flagged file is visible in it, and otherwise it's **cleared**.

## Running it

You need Postgres 14 or later. This builds the service, and starts it on a development database:

    stet build
    export ADMIN_TOKEN=$(openssl rand -hex 16)
    kit/bin/with-database tmp/main &
    curl -s --retry 30 --retry-delay 1 --retry-connrefused 127.0.0.1:8080/healthz; echo

To use a database of your own, set DATABASE_URL and run tmp/main, which creates its tables. Any number
of copies can share a database. HOST and PORT default to 127.0.0.1 and 8080. QUOTA_MB is what each
account may store, and defaults to 100000. ADMIN_TOKEN is the token of the first maintainer, `admin`.

Now submit three images, flag a file, and see where it is. The examples on this page follow on from
each other, and their ids are those of an empty database.

    api() { curl -s "127.0.0.1:8080$1" -H "Authorization: Bearer $ADMIN_TOKEN" ${2:+--json "$2"}; echo; }
    bad=sha256:$(echo faulty | sha256sum | cut -c1-64)
    good=sha256:$(echo fixed | sha256sum | cut -c1-64)

    api /images '{"name": "base", "layers": [{"changes": [
      {"op": "put", "path": "/lib/libssl.so", "edition": "'$bad'"}]}]}'
    api /images '{"name": "slim", "parent": 1, "layers": [{"changes": [
      {"op": "hide", "path": "/lib"}]}]}'
    api /images '{"name": "app", "parent": 2, "layers": [{"note": "COPY --from=base", "changes": [
      {"op": "copy", "image": 1, "from": "/lib/libssl.so", "to": "/app/tls.so"}]}]}'
    api /flags '{"file": "libssl.so", "editions": ["'$bad'"], "reason": "It leaks keys."}'

    api /flags/1/images         # visible in base and app, and buried in slim
    api /flags/1/rebuild-order  # base, and then app
    api /images/3/clearance     # {"cleared":false,"flags":[{"flag":1,"status":"visible"}]}

A file's `origin` is the layer that introduced it and its path there, and `placed_by` is the layer
that put it where it is. An image's `status` is the worst of its flagged files': visible, then buried,
then replaced.

## Before you submit an image

The service never sees an image's bytes, so a clearance is only as true as what the teams submitted.
NOTES.md has the finer rules, and the limits on an image's size.

**Give full, real paths, or an image can be cleared wrongly.** The service doesn't know of empty
directories, and doesn't follow links. A file that's copied to an empty /tmp is taken to be /tmp
itself, and is called buried once anything is written beneath that. A copy through a link takes just
the link, and none of the flagged files that it leads to.

**To copy one file, give its full path as `to`.** Unlike Docker's `COPY`, a copy that would put a file
where a directory is gets 422 and `onto_directory`. If you mean to replace the directory, hide it too.
Early versions of the service accepted such a copy, and called the directory's files buried. So an
image from then, and any that's built from it, **may be cleared while the real image is exposed.** To
find out, submit its layers again. Such a copy is now refused, even with the same `idempotency-key`.

**Give each version that's in use its own name,** such as `python-3.8`. A name has one newest build, so
a clean 3.12 would take an exposed 3.8 out of the plan and the rebuild order. Of two builds that are
sent together, either may become the newest.

## Deciding what to rebuild

Two reports say what to rebuild. A flag's **rebuild order** lists the builds that expose that flag,
and puts each after the very builds that it was made from. A name's builds leave it once the newest
doesn't expose the flag. The **rebuild plan** has one step for each name whose newest build is exposed,
unless it's retired, and says which builds to move to. Ask for your own steps, and do those that are
`ready`:

    api '/rebuild-plan?owner=admin'  # base is ready. app isn't, and comes after image 1
    api /images '{"name": "base", "layers": [{"changes": [
      {"op": "put", "path": "/lib/libssl.so", "edition": "'$good'"}]}]}'
    api '/rebuild-plan?owner=admin'  # app is ready, and is to use image 4 where it used 1
    api /images '{"name": "app", "parent": 2, "layers": [{"changes": [
      {"op": "copy", "image": 4, "from": "/lib/libssl.so", "to": "/app/tls.so"}]}]}'
    api /rebuild-plan                # {"steps":[]}

| A step's field | What to do with it |
|-|-|
| `image`, `flags` | This is your newest build, and the flags that are visible in it. Submit another of that name. |
| `sources` | Wherever you built on or copied from `was`, take `use`. If you build on your own last build and it's exposed, start again from these. If it isn't exposed, go on from it, though the step lists neither it nor its sources. |
| `introduces_fault` | If it's true, a flagged file came from a build of this name, so new sources won't be enough. Replace or remove it. `/flags/:id/images/:image/files` says where it is. |
| `ready`, `after` | If you aren't ready, wait until the images in `after` have been rebuilt, and ask again, since `use` will have changed. If `after` is empty, see "Retiring a name". |
| `cycle` | These steps wait for each other, so none is ready. Agree with their owners on who will break it, by submitting a build that isn't exposed. |
| `wave` | This is the round that your step comes in. Steps are sorted by it, and then by image id. |

`owner` only picks your steps out of the whole plan, so `after` may name other teams' images. For an
urgent fix, add `flag=N`. Then only that flag counts, even if it's withdrawn, so **a build that you're
told to use may still expose another.**

### Retiring a name

If you've stopped building a name, retire it by the id of its newest build:

    api /images '{"name": "demo", "parent": 1, "layers": [{"changes": []}]}'  # image 6 gets a step
    curl -s -X POST 127.0.0.1:8080/images/6/retire -H "Authorization: Bearer $ADMIN_TOKEN"; echo
    api /rebuild-plan  # {"steps":[]}
    api /retired       # image 6

The name is then out of the plan, whichever flags count, until you build it again. If there's already
a newer build, you get 409 and `not_newest`. Its builds can still be used, and their clearance, flags'
reports and the rebuild order don't change.

Retiring fixes nothing, so **a step isn't `ready` while a build that it's told to use is retired and
exposed.** That build isn't in its `after`, `cycle` or `wave`, since nobody is going to rebuild it.
Look for a `use` that `/retired` lists and that isn't cleared. Move to another source, or ask its owner
for a new build.

### How large these reports can get

Each comes whole, and may take 10 minutes and 2 GiB. A copy of the service reads for four at a time,
and the rest wait, within those 10 minutes. These times are for 1,000 names that are built daily, on
four cores that Postgres shares.

- A year's rebuild order, of 365,000 steps, takes 8 s, or 30 s for eight callers at once. Two million
  steps take a minute. **It gets 507 somewhere between two and three million,** until some of those
  names are fixed.
- The plan takes about a second after a year, even for eight callers. But it has to read every earlier
  build that a name's newest is made from. If each name builds on its last build, or copies from it, a
  year takes 8 s with one flagged file in each. With 50 it takes two minutes, or over four for eight
  callers. At that rate, **it gets 504 at about 40 million flagged files in those builds for eight
  callers, or 90 million for one.** Building a name afresh from its sources takes its old builds out.

## Routes

All but /healthz need a bearer token.

| Route | What it does |
|-|-|
| `POST /accounts` | A maintainer adds an account, with a `name`, and `team` or `maintainer` as its `role`. |
| `POST /accounts/:id/token` | A maintainer issues its token, which ends the last one. A submission that was sent before then may still be saved. For the admin's, change ADMIN_TOKEN. |
| `POST /images` | Submits an image, which the caller then owns. |
| `POST /images/:id/retire` | Its owner retires the name whose newest build this is. It can be repeated. |
| `POST /flags`, `POST /flags/:id/withdraw` | A maintainer raises or withdraws a flag. |
| `GET /accounts`, `/images?owner=&name=`, `/flags` | Lists them. |
| `GET /retired` | Lists the newest build of each name that's now retired. |
| `GET /images/:id`, `/images/:id/layers/:number`, `/flags/:id` | Shows one. Layers are numbered from 1. |
| `GET /images/:id/files?under=&fate=` | Lists the image's visible files, or else its `buried` or `replaced` ones. |
| `GET /images/:id/clearance` | Says whether it's `cleared`, and how it stands with each flag. |
| `GET /flags/:id/images?status=&owner=` | Lists each image that has had the file, its `status`, and up to ten files that give it that. |
| `GET /flags/:id/images/:image/files` | Lists all of that image's flagged files. |
| `GET /flags/:id/rebuild-order` | Gives the builds by `wave`, each with its owner and those that it comes `after`. |
| `GET /rebuild-plan?flag=&owner=` | Gives the names to rebuild, and the builds that each should move to. |

A retry that repeats an `idempotency-key` header doesn't add a second image or flag. An `owner` that
isn't exactly an account's name gets 404, with `owner` as its `field`.

Lists take a `limit`, and `after` for the last page's `next`. **Paging can miss an image that's being
saved,** since it may get a lower id than one that you've already been sent. To see it, start again
from the first page. A page of a flag's images can take seconds if the flag has hundreds of editions
and the images have hundreds of ancestors.

## What's proved

Each proof is about one calculation, and holds for any input unless that calculation panics.

- The nearest layer that mentions a path decides what's there, and hiding a directory hides just
  what's inherited beneath it (src/layers.stet).
- An accepted layer writes and hides exactly what its changes say, and a copy keeps each file's edition
  and origin. By itself, a layer is refused exactly when it writes a path twice, beneath one of its own
  files or at /, or copies nothing or to a path that isn't allowed (src/changes.stet).
- Layers that pass those checks, and those on size, are refused exactly when a copy would replace a
  directory that has a visible file (src/new_images.stet).
- No file that a layer shipped is forgotten, and each is rightly called visible, buried or replaced
  (src/contents.stet).
- Saving only how an image differs from its parent loses nothing, and a flag's counts are right. That
  rests on a description of two queries, and not on their SQL (src/lineages.stet).
- Given its files and their flags, an image is cleared exactly when no visible file has a flag in force
  (src/clearance.stet).

The rest take as given which builds are exposed, newest or retired, and what each is built from.

- In the rebuild order, a build comes after just those in the order that it's directly built from, in
  the earliest wave that's later than theirs (src/orders.stet).
- The plan has one step for each name whose newest build is exposed and isn't retired, and no others.
  A step has just its sources, each with its name's newest build as `use`. It's `ready` exactly when no
  `use` is exposed, and `after` has just the exposed ones that aren't retired (src/plans.stet).
- A step's wave is later than that of each step it waits for, unless they share a cycle. That rests on
  a library's ordering of the steps, which is checked on every call (src/waves.stet).

## What's only tested

- **All of the SQL is only tested,** as is the code that joins one calculation to the next. That
  includes finding which builds are exposed, newest or retired. The whole server is compared with a
  plain model, on two teams' random images, flags and retirements.
- So is the rest of each answer, such as a report's `status` and `files`, a step's `flags`,
  `introduces_fault` and `cycle`, that no wave of the plan is later than it need be, and the filters.
- Tests cover who may do what, which paths are allowed, and which refusal comes first. They also check
  that generated requests get no 500.
- Samples of crashes, lost replies and races check that an image is saved whole or not at all, that a
  retirement is kept, and that a plan shows one moment.
- The scripts in test/ run the built program on the largest images and on crowds of submissions. They
  also check the plan's speed, how many rows are read, and the quota's estimate on Postgres 15. Those in
  slow/ check both reports after a year of builds.

## What's checked at run time

The database refuses to change or remove any part of an image, or a flag, except to withdraw the flag.
It also refuses an image that isn't newer than all that it's built from, and a stored token for the
admin. It doesn't stop another program from adding rows to a saved image. In this program, the compiler
checks that only the six functions listed in src/main.stet write to the database.

## Running the checks

`stet prove --thorough` checks the proofs. `stet test --thorough --scripts` runs the tests in src/ and
the scripts in test/, which need Python and `psql`. The scripts in slow/ take up to three minutes each,
so you run them by hand, on a new database:

    stet build
    PROGRAM=tmp/main PORT=8090 URL=http://127.0.0.1:8090 DATA=$(mktemp -d) \
      env -u DATABASE_URL kit/bin/with-database slow/wide_plan.py
