# Reviews

## 2027-01-07, after "Let an owner retire a name" (da1501b)

I found one small bug, and no wrong clearance, report or plan.

### What I tried, on the built program

- 2,000 random submissions by three teams, with retirements, withdrawn flags, cycles and restarts.
  Files, refusals, clearance, reports, the rebuild order, the plan and `/retired` all matched a model
  that I wrote.
- Odd names, paths, ids, queries and JSON, paging through the longest paths, strangers, and reused
  `idempotency-key`s.
- Two copies of the service on one database, with retirements racing new builds 300 times, and a kill
  during a submission. Also an upgrade from a database of commit 4aea036.
- Eight teams submitting 199,000 files each at once (25 s), 1,000 copies in one layer, and 300,000
  builds of 2,001 names (2 s for the plan, and 7 s for the rebuild order).

### Bug: a copy that's well within the limits is refused as `too_large`

- **Input.** Let D be `/opt/` and 95 `d`s. Image A has 190,000 files, each at D, a slash and a
  29-digit number. They're put half in A's parent and half in A, to fit the limit on a body. Submit an
  image with no parent and the one change `{"op": "copy", "image": A, "from": D, "to": D}`.
- **Right answer.** 201. NOTES.md allows 200,000 files and 64 MiB of paths, counting origins' paths.
  This writes 190,000 files and 47 MiB. With `/opt` as `from` and `to`, the copy writes the very same
  files and gets 201.
- **What it did.** 422, `too_large`, "would make over 200000 files, or 64 MiB of paths". Nothing is
  lost, and it takes a very large image to meet it.

### For the owner to decide

These follow NOTES.md or README.md, so they aren't bugs. I saw each, and each could hurt a user.

1. **A copy into an empty directory can clear an exposed image.** Copy a flagged /lib/ssl with
   `"to": "/tmp"`, and put /tmp/log in the next layer. It gets 201 and is cleared, with the flag buried.
   Docker would have left the file at /tmp/ssl. `onto_directory` misses it, since empty directories
   aren't tracked. Should writing beneath a copied file be refused too?
2. **So can a copy through a link.** An image has a flagged /usr/lib/ssl, and /lib as a link to
   /usr/lib. Another copies /lib from it, and is cleared with no flags, where Docker would have copied
   the flagged file. Nothing warns a team that gave the link and not the real path.
3. **An image that was saved with a copy onto a directory is still cleared,** as is a new image on it,
   and neither has a step in the plan. The only way to find one is to submit its layers again, which
   adds a new build if they're sound. Should the service list them?
4. **Retiring an exposed base leaves its users waiting with no end.** Their steps have `ready: false`
   and an empty `after`, and nothing in the step says that the source is retired. This is the open
   question in NOTES.md.
5. **A step can leave out its base.** app (2) is on a clean base (1), and app (4) is on 2 and copies a
   flagged file from 3. Its only source is 3, as the plan's ticket asks. A team that starts "again from
   these", as README.md says, loses its base. It should go on from 2, which the step doesn't name.

Also, a flag's report is slow if the flag has many editions and the lineages are deep. With 20 names,
each built on its last build 365 times, paging through all 7,300 images took 3 s for one edition, and
66 s for 365 that each came in one of the builds. In a similar trial, a page took up to 4 s.
