// Corrects and saves many pictures. Each core drafts one picture after another, while the main
// thread saves the drafts that have piled up, so the cores and the disk are busy at the same time.
import cli
import cores
import file_details
import io
import queue
import ./bmp
import ./drafts { Attempt, Draft, Folders, Saver, marked_folder }
import ./picture { Counts, Pieces }
import ./recipe { Recipe }

// A picture, and the error if it couldn't be checked that its results are safe to write.
pub data Input { file: cli.File, error: io.Error? }

pub type Outcome = saved(Counts) | refused(bmp.Problem) | failed(io.Error)

// Two pieces fit in a core's cache with room to spare.
const piece_size = 128 << 10

// As many pictures again may wait while a batch is saved, and each holds two open files.
const max_batch = 64

// Calls `tell` for each picture in order, once it's saved or has failed. Returns whether all were
// saved.
pub fn correct_all(
  recipe: Recipe,
  pictures: [Input],
  out: cli.File,
  may_replace: Bool,
  tell: concurrent fn(cli.File, Outcome),
) -> Bool {
  claim never uses files except [
    files.read,
    correct_plainly,
    Folders.open,
    draft_pictures,
    Saver.save,
  ]
  claim before correct_plainly(used, file, folder, replacing) {
    used == recipe
      and folder == out
      and replacing == may_replace
      and any input in pictures { input.error is none and file == input.file }
  }

  claim before Folders.open(folder, replacing) { folder == out.path() and replacing == may_replace }
  claim before draft_pictures(used, _, drafted) { used == recipe and drafted == pictures }

  var progress = correct_quickly(recipe, pictures, out, may_replace, tell)

  // The rest wait until now, so that no draft takes up the room or the open files that they need.
  while progress.told < pictures.size {
    Input { file, error } = pictures[progress.told]
    progress.outcomes[progress.told] = match error {
      some(cause) => :failed(cause)
      none => correct_plainly(recipe, file, out, may_replace)
    }

    progress.tell_in_order(pictures, tell)
  }

  progress.outcomes.all(outcome => outcome is some(:saved(_)))
}

pub fn name_of(file: cli.File) -> Text {
  (first, last) = file.setting().path_text().cut_last('/')
  last else first
}

pub fn to_print_path(file: cli.File, out: cli.File) -> Path { "{out.path()}/{name_of(file)}" }

pub fn marked_path(file: cli.File, out: cli.File) -> Path {
  "{marked_folder(out.path())}/{name_of(file)}"
}

pub fn is_plain_file(path: Path) -> Bool {
  file_details.metadata(path, follow: false)?.kind == :file
}

// Reads the picture whole. This handles what drafts don't, such as a pipe or any failing file.
fn correct_plainly(recipe: Recipe, file: cli.File, out: cli.File, may_replace: Bool) -> Outcome {
  claim never uses files except [files.read, save_result]
  claim before picture.correct(used, original) {
    used == recipe and io.read(file.path()) returned original
  }

  // Each of the two results is saved under its own name, and nothing else is.
  claim before save_result(path, bytes, replacing) {
    replacing == may_replace and any picture.correct(_, _) returned corrected {
      (path == to_print_path(file, out) and bytes == corrected.to_print)
        or (path == marked_path(file, out) and bytes == corrected.marked)
    }
  }

  claim if result is :saved(counts) {
    save_result(to_print_path(file, out)) returned _
      and save_result(marked_path(file, out)) returned _
      and any picture.correct(_, _) returned corrected { counts == corrected.counts }
  }

  {
    corrected = picture.correct(recipe, io.read(file.path()))
    save_result(marked_path(file, out), corrected.marked, may_replace)
    save_result(to_print_path(file, out), corrected.to_print, may_replace)
    Outcome.saved(corrected.counts)
  } catch e {
    match e {
      bmp.Problem(problem) => :refused(problem)
      io.Error(error) => :failed(error)
    }
  }
}

fn save_result(path: Path, bytes: [u8], may_replace: Bool) {
  claim never uses files except [files.read, io.save, io.save_new]
  claim before io.save_new(to, saved, _) { to == path and saved == bytes }
  claim before io.save(to, saved, _) {
    to == path
      and saved == bytes
      and (may_replace or is_plain_file(path) returned false or io.read(path) returned bytes)
  }

  claim if succeeds { io.save_new(path) returned _ or io.save(path) returned _ }

  if may_replace { return io.save(path, bytes) }

  io.save_new(path, bytes) catch error {
    if error.reason != :exists or (is_plain_file(path) and io.read(path) != bytes) { fail error }

    // Either this very result got its name as a draft before its batch failed, or else it's a link
    // or a folder, which `save` refuses.
    io.save(path, bytes)
  }
}

// `told` pictures have been told of, and the next one has no outcome yet.
type Progress { outcomes: List<Outcome?>, told: Size = 0 }

fn Progress.new(count: Size) -> Progress { Progress { outcomes: List.filled(count, none) } }

fn Progress.tell_in_order(edit self, pictures: [Input], tell: fn(cli.File, Outcome)) {
  while @told < @outcomes.size and @outcomes[@told] is some(outcome) {
    tell(pictures[@told].file, outcome)
    @told += 1
  }
}

// Hands out the pictures' numbers, each to one core.
locked port Numbers = Counter { next }

type Counter { taken: Size = 0, count: Size }

fn Counter.next(edit self) -> Size? {
  if @taken >= @count { return none }
  @taken += 1
  @taken - 1
}

data Numbered { number: Size, attempt: Attempt }

locked port Attempts = queue.Queue<Numbered> { handle }
locked port Drafters = cores.Crew<Bool>

fn attempts(take request: queue.Request<Numbered>) -> queue.Response<Numbered> {
  Attempts.handle(request)
}

fn correct_quickly(
  recipe: Recipe,
  pictures: [Input],
  out: cli.File,
  may_replace: Bool,
  tell: concurrent fn(cli.File, Outcome),
) -> Progress {
  folders = Folders.open(out.path(), may_replace) catch _ { return Progress.new(pictures.size) }
  threads = min(cores.count(), pictures.size)

  with Numbers = Counter { count: pictures.size },
      Attempts = queue.Queue<Numbered>.new(max_batch),
      Drafters = cores.Crew<Bool>.new() {
    cores.with_threads(
      Drafters,
      () => {
        var started = 0
        while started < threads and Drafters.start(true) { started += 1 }
        if started == 0 {
          Progress.new(pictures.size)
        } else {
          save_drafts(folders, pictures, tell)
        }
      },
      _ => draft_pictures(recipe, folders, pictures),
    )
  }
}

fn draft_pictures(recipe: Recipe, folders: Folders, pictures: [Input]) {
  claim never uses files except [Folders.draft]
  claim before Folders.draft(_, used, original, name, _) {
    used == recipe and any input in pictures {
      input.error is none and original == input.file.path() and name == name_of(input.file)
    }
  }

  var pieces = Pieces.new(piece_size)
  while Numbers.next() is some(number) {
    Input { file, error } = pictures[number]
    attempt: Attempt = match error {
      some(_) => :gave_up
      none => folders.draft(recipe, file.path(), name_of(file), edit pieces)
    }

    if not queue.put(attempts, Numbered { number, attempt }) { return }
  }
}

// A batch is whatever was drafted while the last was being saved, so a slow disk gets fewer syncs.
fn save_drafts(folders: Folders, pictures: [Input], tell: fn(cli.File, Outcome)) -> Progress {
  var progress = Progress.new(pictures.size), saver = Saver.new(), received = 0
  while received < pictures.size {
    :ok(batch) = take queue.pop_many(attempts, max_batch) else break
    received += batch.size

    var numbers = List<Size>(), drafts = List<Draft>()
    for each in take batch {
      Numbered { number, attempt } = take each
      match take attempt {
        :drafted(draft) => {
          numbers.push(number)
          drafts.push(draft)
        }
        :refused(problem) => progress.outcomes[number] = :refused(problem)
        :gave_up => {}
      }
    }

    for i, saved in saver.save(folders, drafts) {
      if saved is some(counts) { progress.outcomes[numbers[i]] = :saved(counts) }
    }

    progress.tell_in_order(pictures, tell)
  }

  progress
}
