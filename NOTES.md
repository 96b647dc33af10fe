# Notes

## Open questions

- **Is a removal a breaking change?** SPEC.md doesn't say. Too low a version hurts more than too
  high a one, so an entry under Removed forces a major version, and so does reverting a shipped
  feature.
- **Does a breaking change take 0.4.2 to 1.0.0?** SPEC.md says "any", so it does.
- **What if a revert of something shipped is itself reverted before release?** SPEC.md says both
  that it "always gets its own entry" and that reverted changes are canceled. The two are canceled,
  since an entry would announce a revert that users never get.
- **What if a reverted ticket has both shipped and pending entries?** The pending ones are canceled,
  and the revert gets its own entry too.

## Rules that must always hold

1. A section that I've already released never changes, by a single byte.
2. If a breaking change survives, I get a new major version.
3. Reverting something that I've shipped always gets its own entry.
4. Each of my pending notes and entries is included once, or reported as canceled, even if the
   command is interrupted and I run it again.
5. Nothing is canceled unless it was reverted, or is the revert that did it. Nothing that stays
   reverted is announced, or raises the version.
6. The new version is higher than every version in my changelog.
7. A dry run or a refused release changes no file.
