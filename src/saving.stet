// Writes the file that --save names, unless that would destroy an input or a final month. It's a
// part of main because package.stet lets no other module use files.
part of main

// The release has that month as final, with the same spending.
spec fn has_as_final(figures: [Figure], before: Figure) -> Bool {
  any after in figures {
    after.month == before.month and after.spending == before.spending and after.status is :final
  }
}

spec fn has_final_months_of(figures: [Figure], replaced: Published) -> Bool {
  every before in replaced.figures {
    if before.status is :final { has_as_final(figures, before) }
  }
}

// The first final month that would be lost or changed, if `current` took the other's place.
fn first_undone(replaced: Published, current: Published) -> YearMonth? {
  claim (result is none) == has_final_months_of(current.figures, replaced)
  claim if result is some(month) {
    any at, before in replaced.figures {
      before.month == month
        and before.status is :final
        and not has_as_final(current.figures, before)
        and every earlier in 0..at { has_as_final(current.figures, replaced.figures[earlier]) }
    }
  }

  finals = replaced.figures[..replaced.final_months]
  finals.first_where(before => revisions.is_revised(before, current.get(before.month)))?.month
}

// If the file held a release, this one has all its final months, as final and at the same figures.
spec fn spares_final_months(release: Release, seen: Snapshot) -> Bool {
  if seen.bytes is some(contents) {
    Published.parse(contents) failed
      or any Published.parse(parsed) returned replaced {
        parsed == contents and has_final_months_of(release.figures, replaced)
      }
  }
}

// `seen` is what `output` holds. Anything that --previous would refuse has no final months.
fn refuse_to_undo_final_months(release: Release, seen: Snapshot, output: cli.File) {
  claim if succeeds { spares_final_months(release, seen) }

  contents = seen.bytes else return
  replaced = Published.parse(contents) catch _ { return }
  month = first_undone(replaced, as_published(release)) else return
  problem = "--save would lose or change {month}, which is final in {output.text()}"
  fail Failure.undoes_final("{problem}. Save under another name")
}

// Whether something other than an ordinary file has this name, such as a pipe or a terminal.
fn is_special_file(path: Path) -> Bool { io.stat(path) is some(found) and found.kind is not :file }

type Attempt =
  | replaced
  | overtaken        // Another run saved first, and may have made more months final.
  | not_replaceable  // The name can only be written through, if at all.

// Checks what the file holds, and replaces it only if it still holds that. A name that's free is
// treated the same way, since another run may be about to save there.
fn try_to_replace(release: Release, text: Str, output: cli.File) -> Attempt {
  if is_special_file(output.path()) { return :not_replaceable }
  seen = file_changes.snapshot(output.path())
  refuse_to_undo_final_months(release, seen, output)
  seen.replace_if_unchanged(output.path(), text) catch e {
    return match e.reason {
      :changed => :overtaken
      // A name such as /dev/stdout can lead to an ordinary file.
      :invalid | :denied => :not_replaceable
      else => fail e
    }
  }

  :replaced
}

// Writes the release, unless that would undo a final month of the one that's there.
fn write_sparing_final_months(release: Release, output: cli.File) {
  claim before file_changes.snapshot(path, _) { path == output.path() }
  claim before is_special_file(path) { path == output.path() }
  claim before Snapshot.replace_if_unchanged(seen, path, contents, _) {
    path == output.path() and contents == release.csv_text() and spares_final_months(release, seen)
  }

  claim before io.save_or_print(path, _) { path == some(output.path()) }
  claim before io.save_or_print(_, _) {
    (last is_special_file returned true)
      or (last file_changes.snapshot returned seen and spares_final_months(release, seen))
  }

  text = release.csv_text()
  var attempt = try_to_replace(release, text, output)
  while attempt is :overtaken { attempt = try_to_replace(release, text, output) }
  if attempt is :not_replaceable { io.save_or_print(output.path(), add => add(text)) }
}

spec fn is_other_file(output: Path, input: cli.File) -> Bool {
  any io.is_same_file(first, second) returned false { first == output and second == input.path() }
}

// The previous release counts as an input. If it were replaced, a second run would show no
// revisions, and what had been published would be lost.
fn save_sparing_inputs(release: Release, output: cli.File, inputs: [cli.File]) {
  claim before write_sparing_final_months(written, file) {
    identical(written, release)
      and file == output
      and every input in inputs { is_other_file(output.path(), input) }
  }

  claim if succeeds {
    (any io.save_or_print(path, _) returned _ { path == some(output.path()) })
      or any Snapshot.replace_if_unchanged(_, path, _, _) returned _ { path == output.path() }
  }

  for input in inputs {
    is_input = io.is_same_file(output.path(), input.path()) catch e {
      fail Failure.write_failed("the release wasn't saved: {e}")
    }

    if is_input {
      fail Failure.overwrites_input("--save would overwrite the input {input.text()}")
    }
  }

  write_sparing_final_months(release, output) catch io.Error(e) {
    fail Failure.write_failed("the release wasn't saved: {e}")
  }
}
