// Gives a release its version, or refuses one that can't follow those in the changelog.
import ./changelog { Changelog }
import ./heading { Heading }
import ./mistake { Mistake }
import ./version { Bump, Kind, Named, Version }

pub spec fn has_right_label(chosen: Version, released: [Version], kind: Kind) -> Bool {
  match kind {
    :candidate(stage) => version.is_next_candidate(chosen, released, stage)
    else => chosen.label is none
  }
}

// Whether the version is the next of this step, or for a candidate, the next that leads up to that.
pub spec fn is_right_version(chosen: Version, released: [Version], step: Bump, kind: Kind) -> Bool {
  version.is_next(Version { ..chosen, label: none }, released, step)
    and has_right_label(chosen, released, kind)
}

// The releases that this version wouldn't come after.
fn in_the_way_of(chosen: Version, log: Changelog) -> List<Heading> {
  log.releases()
    .filter(found => found.number is some(number) and not number.version.is_before(chosen))
}

fn blocked_candidate_mistake(candidate: Version, log: Changelog) -> Mistake {
  in_the_way =
    in_the_way_of(candidate, log).filter_map(found => found.version_text().map(text => copy text))
  Mistake {
    origin: log.name,
    message: "{candidate} wouldn't come after {in_the_way.join(" or ")}, so give a later label or cut the stable release",
  }
}

// The version that this step leads to.
pub fn choose_version(log: Changelog, step: Bump, kind: Kind) -> Version {
  claim if succeeds { is_right_version(result, log.versions(), step, kind) }
  claim if succeeds and step is :major { version.is_new_major(result, log.versions()) }
  claim if succeeds {
    every earlier in log.versions() { earlier.is_before(result) }
  }

  released = log.versions()
  stable = version.next(released, step)
  :candidate(stage) = kind else return stable
  candidate = version.candidate_for(stable, released, stage)
  if not released.all(earlier => earlier.is_before(candidate)) {
    fail blocked_candidate_mistake(candidate, log)
  }

  candidate
}

fn low_name_mistake(chosen: Version, log: Changelog) -> Mistake {
  highest =
    changelog.highest_of(in_the_way_of(chosen, log))?.version_text() else panic("one is in the way")
  Mistake {
    origin: log.name,
    message: "{chosen} wouldn't come after {highest}, the highest version here, so name a higher one",
  }
}

// A name stands in for the step, except that users are still warned of a breaking change.
pub fn name_version(log: Changelog, named: Named, step: Bump, kind: Kind) -> Version {
  claim if succeeds {
    named.is_of(result) and has_right_label(result, log.versions(), kind)
  }

  claim if succeeds and step is :major { version.is_new_major(result, log.versions()) }
  claim if succeeds {
    every earlier in log.versions() { earlier.is_before(result) }
  }

  // Nothing else stands in a stable name's way.
  claim if fails Mistake { .. } and kind is not :candidate(_) {
    (any earlier in log.versions() { not earlier.is_before(named.version()) })
      or (step is :major and not version.is_new_major(named.version(), log.versions()))
  }

  released = log.versions()
  chosen = if kind is :candidate(stage) {
    version.candidate_for(named.version(), released, stage)
  } else {
    named.version()
  }

  if not released.all(earlier => earlier.is_before(chosen)) { fail low_name_mistake(chosen, log) }
  if step is :major and not chosen.opens_major(released) {
    fail Mistake {
      origin: log.name,
      message: "a breaking change survives, so name a new major version such as {version.next(released, step)}, and not {named}",
    }
  }

  chosen
}
