# Notes

## Open questions about the spec

- **What is an edition?** Here it's the SHA-256 digest of a file's bytes. A flag matches those bytes
  under any name, even where a team added them itself and didn't copy them. So a flag on very
  common bytes, such as an empty file, matches widely.
- **Is clearing something that a person does?** Here it isn't. It's worked out on every request, so
  a new flag takes a clearance away at once. A file that's only buried or replaced doesn't block it.
- **Are a team's images private?** Here they aren't. Every account can read, build on and copy from
  every image, since teams have to follow a fault through each other's images.
- **What about links?** The spec has none, so a symbolic link is just a file, and isn't followed.
  Teams have to list each file at its real path.

## Rules that must always hold

1. An image is never cleared while a flagged file is visible in it, under any name.
2. What I see at a path is what the nearest layer that mentions it left there. Hiding a directory
   hides everything inherited beneath it, and nothing else.
3. A copied file keeps its origin, however often it's copied or renamed.
4. A flag's report misses no image that has the file, whichever came first, and says rightly whether
   it's visible, buried or replaced there.
5. I'm never told to rebuild before, or along with, an image that mine is built from and that still
   has to be rebuilt.
6. An image is saved whole or not at all, and never changes afterward.
7. Only maintainers raise or withdraw flags, and nobody submits an image in another team's name.
