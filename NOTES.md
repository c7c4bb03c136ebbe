# Notes

README.md explains the words that are used here, and gives the rules that aren't.

## Rules that must always hold

1. An image is never cleared while a flagged file is visible in it, under any name.
2. What I see at a path is what the nearest layer that mentions it left there. Hiding a directory
   hides everything inherited beneath it, and nothing else.
3. A copied file keeps its origin, however often it's copied or renamed.
4. A flag's report misses no image that has the file, whichever came first, and says rightly whether
   it's visible, buried or replaced there.
5. I'm never told to rebuild before, or along with, an image that mine is directly built from and
   that still has to be rebuilt. The steps of a cycle share a wave, but none is told that it's ready.
6. An image is saved whole or not at all, and never changes afterward.
7. Only maintainers raise or withdraw flags, and no team submits an image in another's name.
8. A flag is never deleted, and nothing about it changes except that it can be withdrawn, once.
9. An account has at most one token that works. The admin's is ADMIN_TOKEN.
10. A copy never buries a directory. A submission is refused for that just if a copied file would
    land on a path that has a visible file beneath it, once the earlier layers and all of this layer's
    hides have been applied. The refusal names the first such copy, and any other refusal of the layers
    or their size comes before it.
11. The rebuild plan never tells me that I'm ready while a build that it tells me to use is exposed,
    retired or not. With `flag`, only that flag makes a build exposed. My wave is later than that of
    every step I wait for, unless we're in one cycle.
12. Every name that isn't retired, and whose newest build is exposed, has exactly one step in the
    whole plan, and no other has any. A name is an owner and a name together, and its newest build has
    the highest id.
13. Nobody else can retire my name, not even a maintainer, and retiring it never changes an image or
    its clearance. The refusals are 404, then 403 for anyone but the owner, then 409.
14. The rebuild order and the plan follow these rules however old the builds that they rest on, and a
    year of daily builds doesn't stop either from answering.
15. I'm never told that an owner has nothing to do when there's no such owner. On every route, that
    404 comes after any other refusal, and an empty `owner` filters nothing.
16. A submission is refused as too large only if it passes one of the limits below.

## Other rules

### Files

- A path is absolute and has one spelling: no trailing slash, and no part that's empty, `.` or `..`.
- Hiding only applies to what's inherited, so one layer can empty a directory and fill it again.
  Hiding a path that has nothing is allowed.
- A put over a directory buries all that was in it, since it lists what a layer really holds. A file
  that's put or copied beneath a file buries that.
- A copy takes visible files only, and a directory is merged into `to`.
- A layer that's refused for its changes gets 422, which names a change that has the problem.
- A file is reported as it was when its edition was last put at its path, whatever its fate. So
  putting the same bytes again gives them a new origin.

### Flags and reports

- A flag's `file` is only a label. Its editions match under any name, even where a team added those
  bytes itself.
- A new flag takes clearance away at once. A withdrawn one no longer blocks it, but its reports can
  still be read.
- An exposed image stays in the flag's report, and stays uncleared, after its name is rebuilt.
- In the rebuild order, a build waits for its parent and the images that it copies from, if they're in
  the order, whether or not the fault came from them.
- `introduces_fault` in the rebuild order means that the image's own layers put a flagged file that's
  still visible. In the plan, it means that a visible flagged file has its origin in any build of the
  step's name, even if it came back by way of another name.
- The plan is read whole at one moment. A step's sources are the images that its build is directly
  built from, whether or not they're retired. An earlier build of its own name is never one: if that's
  exposed, its sources count in its place, and otherwise they don't.
- A step waits for the newest build of each source's name, if that has a step, whether or not the
  fault came from there. A cycle's wave is the first after all that any of its steps waits for outside
  it.
- An empty `flag` gets 400, and a whole number that's no flag's id gets 404, whatever its sign or size.

### Accounts

- Every account can read, build on and copy from every image.
- Any maintainer can issue a token for any account but the admin's, which gets 409. Maintainers are
  trusted with that, though it lets them act as a team. Whoever can write to the database is trusted
  too.
- Images are never deleted. An account that would pass its quota gets 403. What it's charged is an
  estimate, and the database may take half as much again, or more for what an older version charged.
  Long paths and names cost more for each byte.
- Submissions take turns. Each copy of the service works on 8 at once, and on 2 of one account's. One
  that has waited 3 minutes gets 503, and nothing of it is saved.

### Limits

- An image has at most 500 layers, 200,000 files and 64 MiB of paths, counting what it inherits, what's
  buried or replaced, and the paths of origins. A submission has at most 32 MiB, writes at most that
  many files and paths, and copies from at most 1,000 places.
- A path has at most 1,024 bytes and 64 parts, and a flag at most 500 editions.
