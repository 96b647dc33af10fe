// How a note's category, marks, comments and code are read.
import server/scenarios { CommandResult, run_command, write_file }
import ../main { refusal, run_with, with_files }
import ./samples { dry_run, libfoo_note, pending_sync, retry_log, shipped_log, sync_log }

const not_a_heading = "looks like a heading for breaking changes, but isn't read as one, so file its list under Removed or Breaking, or else reword it"

test "a note with no category stops the release" with scenarios {
  expect run_with(sync_log, "", [("title.md", "Trim long titles (#52)\n")]) == refusal(
    1,
    `changelog.d/title.md: the note has no category, so start it with a label such as "fixed:" or "added:"`,
  )
}

test "a fix without breaking changes is a patch" with scenarios {
  expect run_with(retry_log, "", [libfoo_note]) == CommandResult {
    stdout: "included changelog.d/libfoo.md: Upgrade libfoo without breaking changes (#52)\nversion 1.4.1 (patch)\n",
  }
}

test "a scope that's a breaking mark gives a major version" with scenarios {
  note = ("flag.md", "fix(breaking change): Reject empty titles (#5)\n")
  expect run_with(shipped_log, "--dry-run", [note]) == CommandResult {
    stdout: """
      included changelog.d/flag.md: breaking change: Reject empty titles (#5)
      version 2.0.0 (major)

      ## 2.0.0 - 2027-01-07

      ### Fixed

      - breaking change: Reject empty titles (#5)

      """,
  }
}

test "a scope that's a category's name doesn't make a fix's promotion major" with scenarios {
  with_files([("CHANGELOG.md", retry_log)], () => {
    write_file("changelog.d/missing.md", "fix(remove): Handle missing files (#5)\n")
    expect run_command("--date 2027-01-07 --pre rc") == CommandResult {
      stdout: "included changelog.d/missing.md: `remove`: Handle missing files (#5)\nversion 1.4.1-rc.1 (patch)\n",
    }

    expect run_command("--date 2027-01-07 --promote --dry-run").stdout == """
      carried CHANGELOG.md:5: `remove`: Handle missing files (#5)
      version 1.4.1 (patch)

      ## 1.4.1 - 2027-01-07

      ### Fixed

      - `remove`: Handle missing files (#5)

      """
  })
}

test "a removal below a line that only looks like a heading isn't a patch" with scenarios {
  typed = "## Unreleased\n\nFixed:\n\n- Mend links\n\nRemoved APIs:\n\n- The v1 client\n\n"
  expect run_with(typed + retry_log, "")
    == refusal(1, "CHANGELOG.md:7: \"Removed APIs:\" {not_a_heading}")

  note = ("links.md", "fixed: Mend links\n\n### Removed\n\n- The v1 client\n")
  expect run_with(retry_log, "", [note])
    == refusal(1, "changelog.d/links.md: \"### Removed\" {not_a_heading}")
}

test "a template's comments in a note are left out" with scenarios {
  crash = """
    <!-- Start with fixed: or added: -->
    fix: Stop a crash on start
    <!-- Give the ticket, like (#5). Say BREAKING if it is. -->

    """
  named = [("crash.md", crash), ("tags.md", "fix: Keep `<!-- more -->` in posts (#8)\n")]
  expect dry_run(pending_sync, named).stdout == """
    included CHANGELOG.md:5: Live sync (#5)
    included changelog.d/crash.md: Stop a crash on start
    included changelog.d/tags.md: Keep `<!-- more -->` in posts (#8)
    version 1.5.0 (minor)

    ## 1.5.0 - 2027-01-07

    ### Added

    - Live sync (#5)

    ### Fixed

    - Stop a crash on start
    - Keep `<!-- more -->` in posts (#8)

    """
}

test "nothing between a note's fences of backticks is a change, a mark or a comment"
    with scenarios {
  code = "```\nremoved: true\nrefactor!: example\n- removed: example\n<!-- kept -->\n```\n"
  note = "fixed: Read this setting (#5)\n\n{code}"
  expect run_with(shipped_log, "--dry-run", [("config.md", note)]) == CommandResult {
    stdout: """
      included changelog.d/config.md: Read this setting (#5)
      version 1.4.1 (patch)

      ## 1.4.1 - 2027-01-07

      ### Fixed

      - Read this setting (#5)

        ```
        removed: true
        refactor!: example
        - removed: example
        <!-- kept -->
        ```

      """,
  }
}
