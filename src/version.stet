// Version numbers, and the choice of the next one.

// How serious a change is, from least to most.
pub type Bump = patch | minor | major

pub fn Bump.is_above(self, other: Bump) -> Bool {
  claim result == ((self, other) is (:major, :minor | :patch) | (:minor, :patch))

  Int(self) > Int(other)
}

pub fn Bump.max(self, other: Bump) -> Bump {
  if other.is_above(self) { other } else { self }
}

// Whether there's a bump, and it's at least this step.
pub spec fn reaches(bump: Bump?, step: Bump) -> Bool {
  bump is some(found) and not step.is_above(found)
}

pub type Number = Int where 0 <= it

// The labels that a candidate can be cut with, from earliest to latest.
pub type Stage = alpha | beta | rc

// What's being cut. A promotion is a stable release that carries the open candidates' entries.
pub type Kind = stable | candidate(Stage) | promotion

// What follows a pre-release's three numbers.
pub type Label =
  | numbered(Stage, Number)  // as in 2.0.0-rc.1
  | other(Text)              // as in 2.0.0rc1

// A pre-release comes before the version with the same three numbers.
pub data Version { major: Number, minor: Number, patch: Number, label: Label? = none }

pub Version is Shown {
  fn text(self) -> Text {
    numbers = "{@major}.{@minor}.{@patch}"
    match @label {
      none => numbers
      some(:numbered(stage, count)) => "{numbers}-{stage.name}.{count}"
      some(:other(ending)) => numbers + ending
    }
  }
}

// The three numbers that a maintainer has chosen for a release.
pub data Named { major: Number, minor: Number, patch: Number }

pub fn Named.version(self) -> Version { Version { major: @major, minor: @minor, patch: @patch } }

pub spec fn Named.is_of(self, chosen: Version) -> Bool {
  (chosen.major, chosen.minor, chosen.patch) == (@major, @minor, @patch)
}

pub Named is Shown {
  fn text(self) -> Text { "{@version()}" }
}

pub Named is FromText {
  misfit = "must be three whole numbers with no leading zeros, such as 1.0.0 or v1.0.0"

  fn read(text: Str) -> Named? {
    [major, minor, patch] = text.trim_prefix("v").split('.').list() else return none
    Named { major: try number_of(major), minor: try number_of(minor), patch: try number_of(patch) }
  }
}

// A number has no sign or leading zero, and leaves room to count on from it.
fn number_of(digits: Str) -> Number? {
  number = try digits.to_int()
  if 0 <= number < Int.max_value() and digits == "{number}" { number } else { none }
}

// Reads what follows a version's numbers, such as "-rc.1+build.5". A stable version has no label.
pub fn label_of(ending: Str) -> Label? {
  written = ending.cut('+').0
  if written.is_empty() { return none }
  (name, digits) = written.cut('.')
  if Stage.from_name(name.trim_prefix("-")) is some(stage)
      and digits?.to_int() is some(count)
      and 0 <= count < Int.max_value()
      and written == "-{stage.name}.{count}" {
    return :numbered(stage, count)
  }

  :other(written)
}

pub fn Version.is_prerelease(self) -> Bool { @label is not none }

pub fn Version.has_numbers_of(self, other: Version) -> Bool {
  (@major, @minor, @patch) == (other.major, other.minor, other.patch)
}

// A label in another form is neither before nor after any other.
pub fn Version.is_before(self, other: Version) -> Bool {
  claim result
    == ((@major, @minor, @patch, @label is none)
        < (other.major, other.minor, other.patch, other.label is none)
      or (@has_numbers_of(other)
        and @label is some(:numbered(stage, count))
        and other.label is some(:numbered(other_stage, other_count))
        and (Int(stage), count) < (Int(other_stage), other_count)))

  if @major != other.major { return @major < other.major }
  if @minor != other.minor { return @minor < other.minor }
  if @patch != other.patch { return @patch < other.patch }
  match (@label, other.label) {
    (some(_), none) => true
    (some(:numbered(stage, count)), some(:numbered(other_stage, other_count))) => {
      if stage == other_stage { count < other_count } else { Int(stage) < Int(other_stage) }
    }
    else => false
  }
}

fn Version.bumped(self, bump: Bump) -> Version {
  match bump {
    :major => Version { major: @major + 1, minor: 0, patch: 0 }
    :minor => Version { major: @major, minor: @minor + 1, patch: 0 }
    :patch => Version { major: @major, minor: @minor, patch: @patch + 1 }
  }
}

// The lowest version that may follow this one. A pre-release is followed by the version that it
// led up to. Whether that's a large enough step is for the stable releases to say.
fn Version.successor(self, bump: Bump) -> Version {
  if @is_prerelease() { Version { ..self, label: none } } else { @bumped(bump) }
}

// Whether its first number is above 0, and above that of every stable release.
pub fn Version.opens_major(self, released: [Version]) -> Bool {
  @major > 0 and released.all(earlier => earlier.is_prerelease() or earlier.major < @major)
}

pub spec fn is_new_major(chosen: Version, released: [Version]) -> Bool {
  chosen.major > 0
    and every earlier in released { earlier.is_prerelease() or earlier.major < chosen.major }
}

// Whether it's at least this large a step from one version to the other.
spec fn is_step(from: Version, to: Version, bump: Bump) -> Bool {
  match bump {
    :major => from.major < to.major
    :minor => (from.major, from.minor) < (to.major, to.minor)
    :patch => (from.major, from.minor, from.patch) < (to.major, to.minor, to.patch)
  }
}

// Whether a version is above all the released ones, and is such a step from 0.0.0 and from each
// stable one.
pub spec fn may_follow(candidate: Version, released: [Version], bump: Bump) -> Bool {
  not candidate.is_prerelease()
    and is_step(Version { major: 0, minor: 0, patch: 0 }, candidate, bump)
    and every earlier in released {
      earlier.is_before(candidate)
        and (earlier.is_prerelease() or is_step(earlier, candidate, bump))
    }
}

// The next version is the lowest that may follow, so a fix never gets a minor one.
pub spec fn is_next(chosen: Version, released: [Version], bump: Bump) -> Bool {
  may_follow(chosen, released, bump) and every other: Version {
    if may_follow(other, released, bump) { not other.is_before(chosen) }
  }
}

// Chooses the version that follows all the released ones, in whatever order they're listed.
pub fn next(released: [Version], bump: Bump) -> Version {
  claim not result.is_prerelease()
  claim every earlier in released { earlier.is_before(result) }
  claim if bump is :major { is_new_major(result, released) }

  // No number is skipped.
  claim is_next(result, released, bump)
  claim result == Version { major: 0, minor: 0, patch: 0 }.bumped(bump)
    or any earlier in released { result == earlier.successor(bump) }

  var chosen = Version { major: 0, minor: 0, patch: 0 }.bumped(bump)
  for earlier in released {
    candidate = earlier.successor(bump)
    if chosen.is_before(candidate) { chosen = candidate }
  }

  chosen
}

// The number of a candidate that has this stage and the three numbers of `stable`.
fn Version.count_toward(self, stable: Version, stage: Stage) -> Number? {
  if @has_numbers_of(stable) and @label is some(:numbered(own, count)) and own == stage {
    count
  } else {
    none
  }
}

// Whether the candidate is numbered one above the highest of its stage and three numbers, or
// else 1.
pub spec fn is_next_candidate(chosen: Version, released: [Version], stage: Stage) -> Bool {
  chosen.label is some(:numbered(own, count))
    and own == stage
    and (every earlier in released {
      if earlier.count_toward(chosen, stage) is some(lower) { lower < count }
    })
    and (count == 1 or any earlier in released {
      earlier.count_toward(chosen, stage) is some(lower) and lower + 1 == count
    })
}

// Chooses the next candidate for a stable version.
pub fn candidate_for(stable: Version, released: [Version], stage: Stage) -> Version {
  claim result.has_numbers_of(stable) and is_next_candidate(result, released, stage)

  // Only a later stage, or a label in another form, can be in its way.
  claim every earlier in released {
    if earlier.is_before(stable) and not earlier.is_before(result) {
      earlier.has_numbers_of(stable) and match earlier.label {
        some(:numbered(own, _)) => Int(own) > Int(stage)
        some(:other(_)) => true
        none => false
      }
    }
  }

  var highest: Number = 0
  for at, earlier in released {
    invariant highest == 0
      or any done in released[..at] { done.count_toward(stable, stage) == highest }

    if earlier.count_toward(stable, stage) is some(count) { highest = max(highest, count) }
  }

  Version { ..stable, label: :numbered(stage, highest + 1) }
}
