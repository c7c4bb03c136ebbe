# Notes

## Open questions about the spec

- **Should an image wait for the newest build of its base?** Here it waits for the very build that it
  was made from, and every exposed build has a step of its own. Say that `app` is on an old `base`,
  and the newest `base` has moved onto an exposed `os`. Then `app` can be in the same wave as that
  `base`, or an earlier one, and its owner may have to rebuild twice. One step for each owner and name
  would avoid that, but names can depend on each other in a circle, which would need a rule.
- **What if a file is copied onto a directory?** Here it takes the directory's place, and buries all
  that was in it. Docker's `COPY` would put it inside. So a team that sends `"to": "/usr/lib"` and
  not the file's full path can get an image cleared that really exposes a fault. It could get 422.
- **What is an edition?** Here it's the SHA-256 digest of a file's bytes. A flag matches those bytes
  under any name, even where a team added them itself and didn't copy them. So a flag on very
  common bytes, such as an empty file, matches widely. Digests and lists of changes are taken on
  trust, since the service never sees an image's bytes.
- **Is clearing something that a person does?** Here it isn't. It's worked out on every request, so
  a new flag takes a clearance away at once. A file that's only buried or replaced doesn't block it.
- **Are a team's images private?** Here they aren't. Every account can read, build on and copy from
  every image, since teams have to follow a fault through each other's images.
- **What about links?** The spec has none, so a symbolic link is just a file, and isn't followed.
  Teams have to list each file at its real path.

## Rules that must always hold

1. An image is never cleared while a flagged file is visible in it, under any name.
2. What I see at a path is what the nearest layer that mentions it left there. Hiding a directory
   hides everything inherited beneath it, and nothing else.
3. A copied file keeps its origin, however often it's copied or renamed.
4. A flag's report misses no image that has the file, whichever came first, and says rightly whether
   it's visible, buried or replaced there.
5. I'm never told to rebuild before, or along with, an image that mine is directly built from and
   that still has to be rebuilt.
6. An image is saved whole or not at all, and never changes afterward.
7. Only maintainers raise or withdraw flags, and no team submits an image in another's name.
8. A flag is never deleted, and nothing about it changes except that it can be withdrawn, once.
9. An account has at most one token that works. The admin's is ADMIN_TOKEN.

## Other rules

- A path is absolute and has one spelling: no trailing slash, and no part that's empty, `.` or `..`.
- Only files are tracked, so there are no empty directories. Hiding a path that has nothing is allowed.
- Hiding only applies to what's inherited, so one layer can empty a directory and fill it again.
- A file written over a directory buries all that was in it, and one written beneath a file buries that.
- A layer that writes a path twice, or writes both a file and something beneath it, gets 422.
- A copy takes visible files only. A directory is merged into `to`, and a file takes `to` as its full
  path. A copy that finds nothing gets 422.
- Putting the same bytes again gives them a new origin, which is the layer that did it.
- A buried or replaced file is reported as it was when that edition was last put at that path.
- A flag's `file` is only a label. Its editions decide what matches.
- A withdrawn flag no longer blocks clearance, but its reports can still be read.
- To rebuild an image, its owner submits another with the same name. An exposed image leaves the
  rebuild order once the newest of that owner and name isn't exposed. It stays in the flag's report,
  and stays uncleared.
- An image waits for its parent and the images it copies from, if those are in the order, whether or
  not the fault came from them.
- `introduces_fault` in the rebuild order means that the image's own layers put a flagged file that's
  still visible, so a new base won't be enough.
- Images are never deleted. An account that would pass its quota gets 403. What it has stored is an
  estimate, and the database may take half as much again.
- Submissions take turns. Each copy of the service works on 8 at once, and on 2 of one account's. One
  that has waited 3 minutes gets 503, and nothing of it is saved.
- Any maintainer can issue a token for any account but the admin's, which gets 409.
- An image has at most 500 layers, 200,000 files and 64 MiB of paths, counting what it inherits, what's
  buried or replaced, and the paths of origins. A submission has at most 32 MiB, writes at most that
  many files and paths, and copies from at most 1,000 places.
- A path has at most 1,024 bytes and 64 parts, and a flag at most 500 editions.
