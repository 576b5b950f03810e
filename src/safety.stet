// The checks that `apply` makes before it writes anything. They only read, and each stops the run
// by failing with a Danger.
import cli
import io
import ./bmp
import ./file_kinds { is_link, is_ordinary_file, is_pipe }
import ./output_folder { marked_folder, marked_folder_text, marked_path, name_of, to_print_path }

// A result could replace a file that it mustn't, such as an original or another result.
pub data Danger { message: Text }

// A picture, and the error if it couldn't be checked that its results are safe to write.
pub data Input { file: cli.File, error: io.Error? }

// Makes every check, and returns the pictures that the run may go on with.
pub fn check_run(pictures: [cli.File], out: cli.File, may_replace: Bool) -> List<Input> {
  claim if succeeds {
    check_pictures(pictures, out, may_replace) returned result
      and check_marked_folder(out) returned _
      and check_names_differ(result) returned _
  }

  inputs = check_pictures(pictures, out, may_replace)
  check_marked_folder(out)
  check_names_differ(inputs)
  inputs
}

// Fails if any picture is in danger. One that can't be checked gets an error, and fails by itself.
fn check_pictures(pictures: [cli.File], out: cli.File, may_replace: Bool) -> List<Input> {
  claim if succeeds {
    result.size == pictures.size and every i in 0..pictures.size {
      result[i].file == pictures[i]
        and (result[i].error is not none or check_picture(pictures[i], out, may_replace) returned _)
    }
  }

  var inputs = List<Input>()
  for file in pictures {
    error: io.Error? = {
      check_picture(file, out, may_replace)
      none
    } catch io.Error(error) {
      error
    }

    inputs.push(Input { file, error })
  }

  inputs
}

fn check_picture(file: cli.File, out: cli.File, may_replace: Bool) {
  claim if succeeds {
    is_pipe(file.path()) returned true or io.is_within(file.path(), out.path()) returned false
  }

  claim if succeeds {
    is_ordinary_file(to_print_path(file, out)) returned false
      or is_ordinary_file(marked_path(file, out)) returned true
  }

  claim if succeeds and not may_replace {
    (is_ordinary_file(to_print_path(file, out)) returned false
        and is_ordinary_file(marked_path(file, out)) returned false)
      or is_bad_picture(file.path()) returned true
  }

  // A pipe is never replaced, and one from the shell is in no folder at all.
  if not is_pipe(file.path()) and io.is_within(file.path(), out.path()) {
    fail Danger {
      message: "{file.text()} is inside {out.text()}, so choose another folder for the results",
    }
  }

  // These may have no name for a result to take, as with `in/`.
  stat = io.stat(file.path()) else fail io.error(file.path(), :missing)
  if stat.kind == :folder { fail io.error(file.path(), :is_folder) }

  has_to_print = is_ordinary_file(to_print_path(file, out))
  has_marked = is_ordinary_file(marked_path(file, out))
  folder = if has_to_print { "{out.text()}" } else { marked_folder_text(out) }
  taken = "{folder}/{name_of(file)}"

  // Every result has a marked copy, which is saved first. Any other file is the owner's own.
  if has_to_print and not has_marked {
    hint = if may_replace { "" } else { " (even --replace won't replace it)" }
    fail Danger {
      message: "{taken} isn't an earlier result, so move it or choose another folder{hint}",
    }
  }

  if has_marked and not may_replace and not is_bad_picture(file.path()) {
    fail Danger { message: "{taken} already exists, so choose another folder or use --replace" }
  }
}

// Returns true if its header shows that the picture will fail by itself.
fn is_bad_picture(path: Path) -> Bool {
  // A pipe can only be read once.
  if io.stat(path)?.kind != :file { return false }

  file = io.open(path)
  head = file.read_exact(0, bmp.header_size) else return true
  _ = bmp.layout_from(head, file.size()) catch bmp.Problem(_) { return true }
  false
}

// Through a link, the marked copies could land on the originals, or on the pictures to print.
fn check_marked_folder(out: cli.File) {
  claim if succeeds { is_link(marked_folder(out.path())) returned false }

  marked = marked_folder(out.path())
  if is_link(marked) or io.is_same_file(marked, out.path()) {
    fail Danger {
      message: "{marked_folder_text(out)} has to be a folder of its own, and not a link",
    }
  }
}

// Two pictures with one name would have their results land on one file.
fn check_names_differ(inputs: [Input]) {
  claim if succeeds {
    every j in 0..inputs.size {
      every i in 0..j {
        if inputs[i].error is none and inputs[j].error is none {
          name_key(inputs[i].file) != name_key(inputs[j].file)
        }
      }
    }
  }

  var names = Set<Text>()
  for Input { file, error } in inputs {
    if error is not none { continue }

    name = name_key(file)
    if names.has(name) {
      fail Danger { message: "two of the pictures are named {name_of(file)}" }
    }

    names.add(name)
  }
}

// Many disks ignore case.
fn name_key(file: cli.File) -> Text { name_of(file).lower_ascii() }
