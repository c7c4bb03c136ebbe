# Reviews

## 2027-01-07, after "Let an owner retire a name" (da1501b)

I found one small bug, and no wrong clearance, report or plan.

### What I tried, on the built program

- 2,000 random submissions by three teams, with retirements, withdrawn flags, cycles and restarts.
  Files, refusals, clearance, reports, the rebuild order, the plan and `/retired` all matched a model
  that I wrote.
- Odd names, paths, ids, queries and JSON, paging through the longest paths, strangers, and reused
  `idempotency-key`s.
- Two copies of the service on one database, with retirements racing new builds 300 times, and a kill
  during a submission. Also an upgrade from a database of commit 4aea036.
- Eight teams submitting 199,000 files each at once (25 s), 1,000 copies in one layer, and 300,000
  builds of 2,001 names (2 s for the plan, and 7 s for the rebuild order).

### Bug: a copy that's well within the limits is refused as `too_large`

- **Input.** Let D be `/opt/` and 95 `d`s. Image A has 190,000 files, each at D, a slash and a
  29-digit number. They're put half in A's parent and half in A, to fit the limit on a body. Submit an
  image with no parent and the one change `{"op": "copy", "image": A, "from": D, "to": D}`.
- **Right answer.** 201. NOTES.md allows 200,000 files and 64 MiB of paths, counting origins' paths.
  This writes 190,000 files and 47 MiB. With `/opt` as `from` and `to`, the copy writes the very same
  files and gets 201.
- **What it did.** 422, `too_large`, "would make over 200000 files, or 64 MiB of paths". Nothing is
  lost, and it takes a very large image to meet it.

### For the owner to decide

These follow NOTES.md or README.md, so they aren't bugs. I saw each, and each could hurt a user.

1. **A copy into an empty directory can clear an exposed image.** Copy a flagged /lib/ssl with
   `"to": "/tmp"`, and put /tmp/log in the next layer. It gets 201 and is cleared, with the flag buried.
   Docker would have left the file at /tmp/ssl. `onto_directory` misses it, since empty directories
   aren't tracked. Should writing beneath a copied file be refused too?
2. **So can a copy through a link.** An image has a flagged /usr/lib/ssl, and /lib as a link to
   /usr/lib. Another copies /lib from it, and is cleared with no flags, where Docker would have copied
   the flagged file. Nothing warns a team that gave the link and not the real path.
3. **An image that was saved with a copy onto a directory is still cleared,** as is a new image on it,
   and neither has a step in the plan. The only way to find one is to submit its layers again, which
   adds a new build if they're sound. Should the service list them?
4. **Retiring an exposed base leaves its users waiting with no end.** Their steps have `ready: false`
   and an empty `after`, and nothing in the step says that the source is retired. This is the open
   question in NOTES.md.
5. **A step can leave out its base.** app (2) is on a clean base (1), and app (4) is on 2 and copies a
   flagged file from 3. Its only source is 3, as the plan's ticket asks. A team that starts "again from
   these", as README.md says, loses its base. It should go on from 2, which the step doesn't name.

Also, a flag's report is slow if the flag has many editions and the lineages are deep. With 20 names,
each built on its last build 365 times, paging through all 7,300 images took 3 s for one edition, and
66 s for 365 that each came in one of the builds. In a similar trial, a page took up to 4 s.

## 2027-01-07, a second look at the same code (6d81be4)

I found three bugs, and no wrong clearance. Two are reports that stop answering as builds add up, and
the third is small. Times are on four cores, which Postgres shared.

### What I tried

- 1,000 names of eight teams, built up to 300 times each, with nearly every build exposed. I asked for
  the reports alone and eight at once, and again after every name was fixed.
- The quota: what's really stored, 14 submissions racing for it, and retries, which are charged once.
- One `idempotency-key` sent eight times at once, and again with a new token. Cutting the database's
  connections during a submission, and retrying it. Each left one image.
- Replacing a token during an upload and during a wait, and what one maintainer can do to another.
- Paging through 199,000 files (17 s), through paths of 1,000 control characters, and during a
  submission. Reading back a 30 MiB layer, and misspelled or repeated JSON fields.

### Bug 1: a flag's rebuild order gets 500 for good, even once there's nothing to rebuild

- **Input.** Submit a base, and 250 builds of each of 1,000 names with it as their parent, which is
  eight months of daily builds. Flag one of the base's files, and ask for `/flags/:id/rebuild-order`.
  Then rebuild the base and every name without the file, and ask again.
- **Right answer.** 200 with the order, and then `{"steps":[]}`. SPEC.md promises the order, and
  NOTES.md has no limit on builds.
- **What it did.** 500, "this needs more CPU time than a request's limit of 250 ms: ask for less at a
  time", in 3 of 3 tries on an idle server with 251,000 builds. There's no way to ask for less. After
  the rebuilds, by when 297,000 old builds had the file, it was 500 in 3 of 3 again, while
  `/rebuild-plan?flag=` was empty in 2 s. Images are never deleted, so it won't recover.
- **Where it starts.** With 201,000 builds, one caller got 200, but 2 of 8 at once got 500. Under
  `stet run`, one caller got 500 at 150,000.

### Bug 2: the plan gets 504 when teams ask together, even if it's empty

- **Input.** Eight teams have 125 names each, and 200 builds of each name. Every build puts the same 50
  libraries in its own layer, and each library has a flag. Each team asks for its own
  `/rebuild-plan?owner=` at the same time. Then all 1,000 names are rebuilt without those libraries,
  and they ask again.
- **Right answer.** 125 steps each, and then `{"steps":[]}`. README.md tells each team to ask this
  way. It warns that the plan slows as builds add up, but not that it stops answering.
- **What it did.** All eight got 504 after 30 s, both times. One caller alone waited 13 to 16 s, and
  23 to 26 s for the empty answer. Under `stet run`, one caller alone got 504 at 75,000 builds, and
  then an answer in 10 s at 100,000. With `flag=`, it always answered one caller within 4 s.

### Bug 3: an account can store over twice its quota

- **Input.** Image A has 20,000 files, each at a slash and 8 random letters and digits. A team submits
  an image whose one change copies `/` from A to a slash and 1,000 random letters and digits.
- **Right answer.** The database grows by at most half as much again as the team is charged, as
  NOTES.md says.
- **What it did.** It charged 25 MiB, and the tables and their indexes grew by 59 MiB. The ratio was
  1.4 with 20 characters in `to`, 1.55 with 100, and 1.8 with 250, so it takes long paths to matter.

### For the owner to decide

I saw each of these too, and each could hurt a user.

1. **A replaced token's waiting submissions are still saved.** A team sent 14 large images, and its
   token was replaced a second later. All got 201, the last 65 s after that, and they may wait for
   3 minutes. So a leaked token can still set a name's newest build. Should rule 9 cover these?
2. **The newest build is the last to be saved, and not the last to be sent.** A team sent a clean build
   on a large parent, and 0.3 s later a small exposed one of the same name. The second got the lower id,
   so the name has no step in the plan.
3. **One name can't have two versions in use.** os/python 3.8 is exposed, and then a clean 3.12 is
   submitted under that name. 3.8 leaves the plan and the rebuild order, and its users are `ready` to
   move to 3.12. README.md doesn't tell teams to give each version its own name.
4. **Paging can skip an image that's being saved.** A flag's report gave images 297083 and 297085.
   Then the large, exposed 297084 got its 201, and the next page had only 297086. Asking again from the
   start is the only way to see it.
5. **A maintainer is hard to shut out.** One added another maintainer's account, and withdrew a flag
   through it after their own token was replaced. They also took a second maintainer's token, and a
   team's, with which they retired its name despite rule 13. NOTES.md trusts them with tokens, but a
   flag doesn't say who withdrew it, nor an account who added it, and no account can be removed.
6. **A misspelled `owner` looks like having nothing to do.** `/rebuild-plan?owner=Web`, for the team
   `web`, gets 200 and no steps. An unknown `flag` gets 404.
7. **With `flag=`, a step can be `ready` to use a build that exposes another flag.** README.md warns of
   it, but the step doesn't show it, and rule 11 names no exception.
