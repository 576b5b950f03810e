// The second way to save a picture: it's read whole, and saved by itself. This handles what drafts
// don't, such as a pipe, and says why a picture failed. The results get their names in the same
// order as in `drafts.Saver.save`, so a picture to print always has its own marked copy.
import cli
import file_changes { Writer, save_by_writer }
import io
import ./bmp
import ./file_kinds { is_ordinary_file }
import ./output_folder { marked_path, take_turn, to_print_path }
import ./picture { Corrected, Counts }
import ./recipe { Recipe }

pub type Outcome = saved(Counts) | refused(bmp.Problem) | failed(io.Error)

pub fn correct_and_save(
  recipe: Recipe,
  file: cli.File,
  out: cli.File,
  may_replace: Bool,
) -> Outcome {
  claim never uses files except [files.read, take_turn, replace_results, add_results]
  claim before picture.correct(used, original) {
    used == recipe and io.read(file.path()) returned original
  }

  // Each of the two results is saved under its own name, and nothing else is.
  claim before replace_results(to_print, marked, corrected) {
    may_replace and are_results_of(file, out, to_print, marked, corrected)
  }

  claim before add_results(to_print, marked, corrected) {
    are_results_of(file, out, to_print, marked, corrected)
  }

  claim if result is :saved(counts) {
    (replace_results returned _ or add_results returned _)
      and any picture.correct(_, _) returned corrected { counts == corrected.counts }
  }

  {
    corrected = picture.correct(recipe, io.read(file.path()))
    (to_print, marked) = (to_print_path(file, out), marked_path(file, out))

    // This comes after the reading, so that no other run waits for a pipe.
    _turn = take_turn(out.path())
    if may_replace {
      replace_results(to_print, marked, corrected)
    } else {
      add_results(to_print, marked, corrected)
    }

    Outcome.saved(corrected.counts)
  } catch e {
    match e {
      bmp.Problem(problem) => :refused(problem)
      io.Error(error) => :failed(error)
    }
  }
}

spec fn are_results_of(
  file: cli.File,
  out: cli.File,
  to_print: Path,
  marked: Path,
  corrected: Corrected,
) -> Bool {
  to_print == to_print_path(file, out)
    and marked == marked_path(file, out)
    and picture.correct returned corrected
}

// Both saves begin before the earlier picture to print is removed. So they refuse a link or a
// read-only file while both earlier results are still there, and keep their permissions.
fn replace_results(to_print: Path, marked: Path, corrected: Corrected) {
  claim never uses files except [save_after, io.remove]
  claim before save_after(path, _, bytes) {
    (path == to_print and bytes == corrected.to_print)
      or (path == marked and bytes == corrected.marked)
  }

  claim before io.remove(path, _) { path == to_print }
  claim if succeeds {
    save_after(to_print) returned _ and save_after(marked) returned _
  }

  save_after(
    to_print,
    first: () => save_after(marked, first: () => io.remove(to_print), then_write: corrected.marked),
    then_write: corrected.to_print,
  )
}

// Begins to save a file, calls `first`, and only then writes the file and names it.
fn save_after(path: Path, first: fn() fails io.Error, then_write: [u8]) {
  claim never uses files except [save_by_writer, Writer.add, first]

  // If `first` saves a file this way too, the same holds of that call's path and bytes.
  claim before save_by_writer(to, _, _) { to == path } except [save_after]
  claim before Writer.add(_, added) { added == then_write } except [save_after]
  claim if succeeds { save_by_writer(path) returned _ and Writer.add returned _ }

  save_by_writer(path, (edit draft) => {
    first()
    draft.add(then_write)
  })
}

// Saves both results, but fails if a file with other bytes has either name.
fn add_results(to_print: Path, marked: Path, corrected: Corrected) {
  claim never uses files except [files.read, io.sync_parent, save_unless_taken]
  claim before save_unless_taken(path, bytes) {
    (path == to_print and bytes == corrected.to_print)
      or (path == marked and bytes == corrected.marked)
  }

  claim if succeeds {
    save_unless_taken(to_print) returned _ and save_unless_taken(marked) returned _
  }

  if holds_other_bytes(to_print, corrected.to_print) { fail io.error(to_print, :exists) }

  // An earlier picture to print may have been removed without a sync.
  io.sync_parent(to_print)
  save_unless_taken(marked, corrected.marked)
  save_unless_taken(to_print, corrected.to_print)
}

fn save_unless_taken(path: Path, bytes: [u8]) {
  claim never uses files except [files.read, io.save, io.save_new]
  claim before io.save_new(to, saved, _) { to == path and saved == bytes }
  claim before io.save(to, saved, _) {
    to == path
      and saved == bytes
      and (is_ordinary_file(path) returned false or io.read(path) returned bytes)
  }

  claim if succeeds { io.save_new(path) returned _ or io.save(path) returned _ }

  io.save_new(path, bytes) catch error {
    if error.reason != :exists or holds_other_bytes(path, bytes) { fail error }

    // Either this very result got its name as a draft before its batch failed, or else it's a link
    // or a folder, which `save` refuses.
    io.save(path, bytes)
  }
}

fn holds_other_bytes(path: Path, bytes: [u8]) -> Bool {
  is_ordinary_file(path) and io.read(path) != bytes
}
