// Prints the slips, once the archive's file has the plan and says that they're out.
import ./app { App, Notice }
import ./archive_file { ArchiveFile, Problem }
import ./saving
import ./slips_file
import ./standing { Mismatch }

// Saves that the slips are out, and then writes them. If either fails, they're out only if they
// were before.
fn hand_out(edit state: App, edit file: ArchiveFile, path: Path, lines: [Text]) -> Notice {
  proved require not state.standing.is_overtaken()

  // No slip is written until the archive's file says that they're out.
  claim before slips_file.write(_, _) {
    last ArchiveFile.save(_, saved) returned _ and saved.slips_out_since is not none
  }

  var printed = copy state, earlier_file = copy file
  printed.mark_printed()
  outcome = {
    file.save(printed.records)
    slips_file.write(path, lines)
  } catch e {
    // The archive is saved again only if the first save got through, since it may be read-only.
    if earlier_file.is_current() {
      saving.look(edit state, edit file)
    } else {
      saving.save(edit state, edit file)
    }

    reason = match e {
      Mismatch(mismatch) => mismatch.message
      Problem(problem) => problem.message
    }

    return :refused("Can't print the slips: {reason}")
  }

  printed.note_save(none)
  state = printed
  match outcome {
    :written => :done("Printed the slips to {path.display()}.")
    :doubtful(problem) =>
      :refused("The slips count as out, but may not be in the file, so print them again: {problem}")
  }
}

pub fn print_slips(edit state: App, edit file: ArchiveFile, path: Path, lines: [Text]) -> Notice {
  // No paper is moved for a plan that the archive's file doesn't have.
  claim before slips_file.write(_, _) {
    last ArchiveFile.save returned _ or last ArchiveFile.check_current returned _
  }

  saving.sync(edit state, edit file)
  state.check_can_change() catch e { return :refused("Can't print the slips. {e}") }
  if state.standing is :not_saved(mismatch) | :out_of_date(mismatch) {
    return :refused(
      "Can't print the slips, since the archive may not have this plan: {mismatch.message}"
    )
  }

  slips_file.check_replaceable(path) catch e {
    return :refused("Can't print the slips: {e.message}")
  }

  hand_out(edit state, edit file, path, lines)
}
