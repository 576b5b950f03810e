// Corrects and saves many pictures. Each core drafts one picture after another, while the main
// thread saves the drafts that have piled up, so the cores and the disk are busy at the same time.
import cli
import cores
import file_changes { Writer, save_by_writer }
import io
import queue
import ./bmp
import ./drafts { Attempt, Draft, Folders, Saver }
import ./file_kinds { is_ordinary_file }
import ./output_folder { marked_path, name_of, take_turn, to_print_path }
import ./picture { Corrected, Counts, Pieces }
import ./recipe { Recipe }

// A picture, and the error if it couldn't be checked that its results are safe to write.
pub data Input { file: cli.File, error: io.Error? }

pub type Outcome = saved(Counts) | refused(bmp.Problem) | failed(io.Error)

// Two pieces fit in a core's cache with room to spare.
const piece_size = 128 << 10

// As many pictures again may wait while a batch is saved, and each holds two open files.
const max_batch = 64

// Calls `tell` for each picture in order, once it's saved or has failed. Returns whether all were
// saved.
pub fn correct_all(
  recipe: Recipe,
  pictures: [Input],
  out: cli.File,
  may_replace: Bool,
  tell: concurrent fn(cli.File, Outcome),
) -> Bool {
  claim never uses files except [
    files.read,
    correct_plainly,
    Folders.open,
    draft_pictures,
    Saver.save,
  ]
  claim before correct_plainly(used, file, folder, replacing) {
    used == recipe
      and folder == out
      and replacing == may_replace
      and any input in pictures { input.error is none and file == input.file }
  }

  claim before Folders.open(folder, replacing) { folder == out.path() and replacing == may_replace }
  claim before draft_pictures(used, _, drafted) { used == recipe and drafted == pictures }

  var progress = correct_quickly(recipe, pictures, out, may_replace, tell)

  // The rest wait until now, so that no draft takes up the room or the open files that they need.
  while progress.told < pictures.size {
    Input { file, error } = pictures[progress.told]
    progress.outcomes[progress.told] = match error {
      some(cause) => :failed(cause)
      none => correct_plainly(recipe, file, out, may_replace)
    }

    progress.tell_in_order(pictures, tell)
  }

  progress.outcomes.all(outcome => outcome is some(:saved(_)))
}

// Reads the picture whole. This handles what drafts don't, such as a pipe or any failing file. Its
// results get their names in the same order as in `Saver.save`.
fn correct_plainly(recipe: Recipe, file: cli.File, out: cli.File, may_replace: Bool) -> Outcome {
  claim never uses files except [files.read, take_turn, replace_results, add_results]
  claim before picture.correct(used, original) {
    used == recipe and io.read(file.path()) returned original
  }

  // Each of the two results is saved under its own name, and nothing else is.
  claim before replace_results(to_print, marked, corrected) {
    may_replace and are_results_of(file, out, to_print, marked, corrected)
  }

  claim before add_results(to_print, marked, corrected) {
    are_results_of(file, out, to_print, marked, corrected)
  }

  claim if result is :saved(counts) {
    (replace_results returned _ or add_results returned _)
      and any picture.correct(_, _) returned corrected { counts == corrected.counts }
  }

  {
    corrected = picture.correct(recipe, io.read(file.path()))
    (to_print, marked) = (to_print_path(file, out), marked_path(file, out))

    // This comes after the reading, so that no other run waits for a pipe.
    _turn = take_turn(out.path())
    if may_replace {
      replace_results(to_print, marked, corrected)
    } else {
      add_results(to_print, marked, corrected)
    }

    Outcome.saved(corrected.counts)
  } catch e {
    match e {
      bmp.Problem(problem) => :refused(problem)
      io.Error(error) => :failed(error)
    }
  }
}

spec fn are_results_of(
  file: cli.File,
  out: cli.File,
  to_print: Path,
  marked: Path,
  corrected: Corrected,
) -> Bool {
  to_print == to_print_path(file, out)
    and marked == marked_path(file, out)
    and picture.correct returned corrected
}

// Both saves begin before the earlier picture to print is removed. So they refuse a link or a
// read-only file while both earlier results are still there, and keep their permissions.
fn replace_results(to_print: Path, marked: Path, corrected: Corrected) {
  claim never uses files except [save_after, io.remove]
  claim before save_after(path, bytes, _) {
    (path == to_print and bytes == corrected.to_print)
      or (path == marked and bytes == corrected.marked)
  }

  claim before io.remove(path, _) { path == to_print }
  claim if succeeds {
    save_after(to_print) returned _ and save_after(marked) returned _
  }

  save_after(to_print, corrected.to_print, () => {
    save_after(marked, corrected.marked, () => io.remove(to_print))
  })
}

// Begins to save a file, calls `first`, and only then writes the file and names it.
fn save_after(path: Path, bytes: [u8], first: fn() fails io.Error) {
  claim never uses files except [save_by_writer, Writer.add, first]

  // If `first` saves a file this way too, the same holds of that call's path and bytes.
  claim before save_by_writer(to, _, _) { to == path } except [save_after]
  claim before Writer.add(_, added) { added == bytes } except [save_after]
  claim if succeeds { save_by_writer(path) returned _ and Writer.add returned _ }

  save_by_writer(path, (edit draft) => {
    first()
    draft.add(bytes)
  })
}

fn add_results(to_print: Path, marked: Path, corrected: Corrected) {
  claim never uses files except [files.read, io.sync_parent, add_result]
  claim before add_result(path, bytes) {
    (path == to_print and bytes == corrected.to_print)
      or (path == marked and bytes == corrected.marked)
  }

  claim if succeeds {
    add_result(to_print) returned _ and add_result(marked) returned _
  }

  if holds_other_bytes(to_print, corrected.to_print) { fail io.error(to_print, :exists) }

  // An earlier picture to print may have been removed without a sync.
  io.sync_parent(to_print)
  add_result(marked, corrected.marked)
  add_result(to_print, corrected.to_print)
}

fn add_result(path: Path, bytes: [u8]) {
  claim never uses files except [files.read, io.save, io.save_new]
  claim before io.save_new(to, saved, _) { to == path and saved == bytes }
  claim before io.save(to, saved, _) {
    to == path
      and saved == bytes
      and (is_ordinary_file(path) returned false or io.read(path) returned bytes)
  }

  claim if succeeds { io.save_new(path) returned _ or io.save(path) returned _ }

  io.save_new(path, bytes) catch error {
    if error.reason != :exists or holds_other_bytes(path, bytes) { fail error }

    // Either this very result got its name as a draft before its batch failed, or else it's a link
    // or a folder, which `save` refuses.
    io.save(path, bytes)
  }
}

fn holds_other_bytes(path: Path, bytes: [u8]) -> Bool {
  is_ordinary_file(path) and io.read(path) != bytes
}

// `told` pictures have been told of, and the next one has no outcome yet.
type Progress { outcomes: List<Outcome?>, told: Size = 0 }

fn Progress.new(count: Size) -> Progress { Progress { outcomes: List.filled(count, none) } }

fn Progress.tell_in_order(edit self, pictures: [Input], tell: fn(cli.File, Outcome)) {
  while @told < @outcomes.size and @outcomes[@told] is some(outcome) {
    tell(pictures[@told].file, outcome)
    @told += 1
  }
}

// Hands out the pictures' numbers, each to one core.
locked port Numbers = Counter { next }

type Counter { taken: Size = 0, count: Size }

fn Counter.next(edit self) -> Size? {
  if @taken >= @count { return none }
  @taken += 1
  @taken - 1
}

data Numbered { number: Size, attempt: Attempt }

locked port Attempts = queue.Queue<Numbered> { handle }
locked port Drafters = cores.Crew<Bool>

fn attempts(take request: queue.Request<Numbered>) -> queue.Response<Numbered> {
  Attempts.handle(request)
}

fn correct_quickly(
  recipe: Recipe,
  pictures: [Input],
  out: cli.File,
  may_replace: Bool,
  tell: concurrent fn(cli.File, Outcome),
) -> Progress {
  folders = Folders.open(out.path(), may_replace) catch _ { return Progress.new(pictures.size) }
  threads = min(cores.count(), pictures.size)

  with Numbers = Counter { count: pictures.size },
      Attempts = queue.Queue<Numbered>.new(max_batch),
      Drafters = cores.Crew<Bool>.new() {
    cores.with_threads(
      Drafters,
      () => {
        var started = 0
        while started < threads and Drafters.start(true) { started += 1 }
        if started == 0 {
          Progress.new(pictures.size)
        } else {
          save_drafts(folders, pictures, tell)
        }
      },
      _ => draft_pictures(recipe, folders, pictures),
    )
  }
}

fn draft_pictures(recipe: Recipe, folders: Folders, pictures: [Input]) {
  claim never uses files except [Folders.draft]
  claim before Folders.draft(_, used, original, name, _) {
    used == recipe and any input in pictures {
      input.error is none and original == input.file.path() and name == name_of(input.file)
    }
  }

  var pieces = Pieces.new(piece_size)
  while Numbers.next() is some(number) {
    Input { file, error } = pictures[number]
    attempt: Attempt = match error {
      some(_) => :gave_up
      none => folders.draft(recipe, file.path(), name_of(file), edit pieces)
    }

    if not queue.put(attempts, Numbered { number, attempt }) { return }
  }
}

// A batch is whatever was drafted while the last was being saved, so a slow disk gets fewer syncs.
fn save_drafts(folders: Folders, pictures: [Input], tell: fn(cli.File, Outcome)) -> Progress {
  var progress = Progress.new(pictures.size), saver = Saver.new(), received = 0
  while received < pictures.size {
    :ok(batch) = take queue.pop_many(attempts, max_batch) else break
    received += batch.size

    var numbers = List<Size>(), drafts = List<Draft>()
    for each in take batch {
      Numbered { number, attempt } = take each
      match take attempt {
        :drafted(draft) => {
          numbers.push(number)
          drafts.push(draft)
        }
        :refused(problem) => progress.outcomes[number] = :refused(problem)
        :gave_up => {}
      }
    }

    for i, saved in saver.save(folders, drafts) {
      if saved is some(counts) { progress.outcomes[numbers[i]] = :saved(counts) }
    }

    progress.tell_in_order(pictures, tell)
  }

  progress
}
