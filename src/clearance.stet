// Whether an image is cleared. That's never saved, so a new flag takes effect at once.
import json { Json }
import sql { Row }
import ./contents { Fate }

pub data FlagTerms is Row { id: Int, editions: List<Text>, is_withdrawn: Bool }

// Says that some file of this edition has this fate in the image.
pub data Sighting is Row { edition: Text, fate: Fate }

pub data Standing is Json { flag: Int, status: Fate }

// `flags` lists those in force whose files the image has ever had.
pub data Clearance is Json { cleared: Bool, flags: List<Standing> }

spec fn is_sighted(flag: FlagTerms, fate: Fate, sightings: [Sighting]) -> Bool {
  any edition in flag.editions { sightings.has(Sighting { edition, fate }) }
}

// An image stands with a flag as the worst of its flagged files does.
spec fn standing_with(flag: FlagTerms, sightings: [Sighting]) -> Standing? {
  if flag.is_withdrawn { return none }
  if is_sighted(flag, :visible, sightings) { return Standing { flag: flag.id, status: :visible } }
  if is_sighted(flag, :buried, sightings) { return Standing { flag: flag.id, status: :buried } }
  if is_sighted(flag, :replaced, sightings) { return Standing { flag: flag.id, status: :replaced } }
  none
}

pub fn judge(flags: [FlagTerms], sightings: [Sighting]) -> Clearance {
  // An image is never cleared while a flagged file remains visible, and nothing else holds it back.
  claim result.cleared == not any flag in flags {
    not flag.is_withdrawn
      and any edition in flag.editions { sightings.has(Sighting { edition, fate: :visible }) }
  }

  // Each flag in force whose file the image has had is listed once, and nothing else is.
  claim result.flags == flags.filter_map(flag => standing_with(flag, sightings))

  seen = Set.of(sightings)
  var standings = List<Standing>()
  for at, flag in flags {
    invariant standings == flags[..at].filter_map(done => standing_with(done, sightings))

    if not flag.is_withdrawn and worst_fate(flag.editions, seen) is some(status) {
      standings.push(Standing { flag: flag.id, status })
    }
  }

  Clearance { cleared: standings.all(each => each.status is not :visible), flags: standings }
}

fn worst_fate(editions: [Text], seen: Set<Sighting>) -> Fate? {
  claim (result == :visible)
    == any edition in editions { seen.has(Sighting { edition, fate: :visible }) }

  for fate in [Fate.visible, :buried, :replaced] {
    if editions.any(edition => seen.has(Sighting { edition, fate })) { return fate }
  }

  none
}
