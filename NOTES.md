# Notes

## Open questions about the spec

None.

## Rules that must always hold

1. An image is never cleared while a flagged file is visible in it, under any name.
2. What I see at a path is what the nearest layer that mentions it left there. Hiding a directory
   hides everything inherited beneath it, and nothing else.
3. A copied file keeps its origin, however often it's copied or renamed.
4. A flag's report misses no image that has the file, whichever came first, and says rightly whether
   it's visible, buried or replaced there.
5. I'm never told to rebuild before, or along with, an image that mine is directly built from and
   that still has to be rebuilt.
6. An image is saved whole or not at all, and never changes afterward.
7. Only maintainers raise or withdraw flags, and no team submits an image in another's name.
8. A flag is never deleted, and nothing about it changes except that it can be withdrawn, once.
9. An account has at most one token that works. The admin's is ADMIN_TOKEN.
10. A copy never buries a directory. A submission that would do so is refused, and the rule refuses
    no other.
11. The rebuild plan never tells me that I'm ready while a build that it tells me to use is exposed,
    retired or not. With `flag`, only that flag makes a build exposed. My wave is later than that of
    every step I wait for, unless we're in one cycle.
12. Every name that isn't retired, and whose newest build is exposed, has exactly one step in the
    whole plan, and no other has any. A name is an owner and a name together, and its newest build has
    the highest id.
13. Nobody else can retire my name, not even a maintainer.
14. Retiring a name never changes an image or its clearance.
15. The rebuild order and the plan follow these rules however old the builds that they rest on, and a
    year of daily builds doesn't stop either from answering.
16. I'm never told that an owner has nothing to do when there's no such owner.
17. A submission is refused as too large only if it passes one of the limits below.

## Other rules

- A path is absolute and has one spelling: no trailing slash, and no part that's empty, `.` or `..`.
- Only files are tracked, so there are no empty directories. Hiding a path that has nothing is allowed.
- A symbolic link is just a file, and isn't followed, so teams list each file at its real path.
- Hiding only applies to what's inherited, so one layer can empty a directory and fill it again.
- A put over a directory buries all that was in it, since it lists what a layer really holds. A file
  that's put or copied beneath a file buries that.
- A layer that writes a path twice, or writes both a file and something beneath it, gets 422.
- A copy takes visible files only. A directory is merged into `to`, and a file takes `to` as its full
  path. A copy that finds nothing gets 422.
- A copy gets 422 and `onto_directory` if any of its files would land on a directory. A path is a
  directory if a visible file lies beneath it, once the earlier layers and all of this layer's hides
  have been applied. Later layers make no difference.
- That refusal names the first such copy. If any layer has another problem, or the image is too
  large, the submission is refused for that instead.
- An image that was saved before that rule keeps every answer, and can be built on and copied from.
  But its submission is refused if it's sent again, even with the same `idempotency-key`.
- Putting the same bytes again gives them a new origin, which is the layer that did it.
- A buried or replaced file is reported as it was when that edition was last put at that path.
- An edition is the SHA-256 digest of a file's bytes. A flag matches it under any name, even where a
  team added those bytes itself. Digests and lists of changes are taken on trust.
- A flag's `file` is only a label. Its editions decide what matches.
- Clearance is worked out on each request, so a new flag takes it away at once. Only a visible file
  blocks it, and not one that's buried or replaced.
- A withdrawn flag no longer blocks clearance, but its reports can still be read.
- To rebuild an image, its owner submits another with the same name. An exposed image leaves the
  rebuild order once the newest of that owner and name isn't exposed. It stays in the flag's report,
  and stays uncleared.
- The rebuild order is about builds. Each waits for the very builds that it was made from, and not
  for newer ones of the same names. Those are its parent and the images it copies from, if they're in
  the order, whether or not the fault came from them.
- `introduces_fault` in the rebuild order means that the image's own layers put a flagged file that's
  still visible, so a new base won't be enough. In the plan, it means that a visible flagged file has
  its origin in any build of the step's name, even if it came back by way of another name.
- The rebuild plan is about names, and is read whole at one moment. A step's sources are the images
  that its build is directly built from. An earlier build of its own name is never one: if that's
  exposed, its sources count in its place, and otherwise they don't.
- A step waits for the newest build of each source's name, if that has a step, whether or not the
  fault came from there. Steps that wait for each other form a cycle, and share a wave, which is the
  first after all that any of them waits for outside it. None is ready, so rule 5 allows that.
- Every flag in force counts in the plan. With `flag`, only that one does, even if it's withdrawn.
  An empty `flag` gets 400, and a whole number that's no flag's id gets 404, whatever its sign or size.
- `owner` only picks steps out of the whole plan.
- On every route, an empty `owner` filters nothing. An unknown one only gets its 404 if the request
  isn't refused for anything else.
- A name is retired through its newest build, and stays so until it's built again. The refusals are
  404, then 403 for anyone but the owner, then 409 and `not_newest`. Retiring it again gets 200.
- A retired name has no step, whichever flags count. Nobody waits for it, or through it for what it's
  built from, but it's still listed as a source.
- Every account can read, build on and copy from every image.
- Images are never deleted. An account that would pass its quota gets 403. What it's charged is an
  estimate, and the database may take half as much again. Long paths and names cost more for each
  byte. Earlier charges aren't worked out again, so they may fall short of that.
- Submissions take turns. Each copy of the service works on 8 at once, and on 2 of one account's. One
  that has waited 3 minutes gets 503, and nothing of it is saved.
- Any maintainer can issue a token for any account but the admin's, which gets 409.
- Maintainers are trusted to issue a team's token, though that lets them act as the team. Whoever can
  write to the database is trusted too.
- An image has at most 500 layers, 200,000 files and 64 MiB of paths, counting what it inherits, what's
  buried or replaced, and the paths of origins. A submission has at most 32 MiB, writes at most that
  many files and paths, and copies from at most 1,000 places.
- A path has at most 1,024 bytes and 64 parts, and a flag at most 500 editions.
