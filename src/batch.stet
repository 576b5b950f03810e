// Corrects and saves many pictures. Each core drafts one picture after another, while the main
// thread saves the drafts that have piled up, so the cores and the disk are busy at the same time.
// Any picture that drafts.stet gives up on is then passed to whole.stet.
import cli
import cores
import queue
import ./drafts { Attempt, Draft, Folders, Saver }
import ./output_folder { name_of }
import ./picture { Pieces }
import ./recipe { Recipe }
import ./safety { Input }
import ./whole { Outcome }

// Two pieces fit in a core's cache with room to spare.
const piece_size = 128 << 10

// As many pictures again may wait while a batch is saved, and each holds two open files.
const max_batch = 64

// Calls `tell` for each picture in order, once it's saved or has failed. Returns whether all were
// saved.
pub fn correct_all(
  recipe: Recipe,
  pictures: [Input],
  out: cli.File,
  may_replace: Bool,
  tell: concurrent fn(cli.File, Outcome),
) -> Bool {
  claim never uses files except [
    files.read,
    whole.correct_and_save,
    Folders.open,
    draft_pictures,
    Saver.save,
  ]
  claim before whole.correct_and_save(used, file, folder, replacing) {
    used == recipe
      and folder == out
      and replacing == may_replace
      and any input in pictures { input.error is none and file == input.file }
  }

  claim before Folders.open(folder, replacing) { folder == out.path() and replacing == may_replace }
  claim before draft_pictures(used, _, drafted) { used == recipe and drafted == pictures }

  var progress = correct_by_drafts(recipe, pictures, out, may_replace, tell)

  // The rest wait until now, so that no draft takes up the room or the open files that they need.
  while progress.told < pictures.size {
    Input { file, error } = pictures[progress.told]
    progress.outcomes[progress.told] = match error {
      some(cause) => :failed(cause)
      none => whole.correct_and_save(recipe, file, out, may_replace)
    }

    progress.tell_in_order(pictures, tell)
  }

  progress.outcomes.all(outcome => outcome is some(:saved(_)))
}

// `told` pictures have been told of, and the next one has no outcome yet.
type Progress { outcomes: List<Outcome?>, told: Size = 0 }

fn Progress.new(count: Size) -> Progress { Progress { outcomes: List.filled(count, none) } }

fn Progress.tell_in_order(edit self, pictures: [Input], tell: fn(cli.File, Outcome)) {
  while @told < @outcomes.size and @outcomes[@told] is some(outcome) {
    tell(pictures[@told].file, outcome)
    @told += 1
  }
}

// Hands out the pictures' numbers, each to one core.
locked port Numbers = Counter { next }

type Counter { taken: Size = 0, count: Size }

fn Counter.next(edit self) -> Size? {
  if @taken >= @count { return none }
  @taken += 1
  @taken - 1
}

data Numbered { number: Size, attempt: Attempt }

locked port Attempts = queue.Queue<Numbered> { handle }
locked port Drafters = cores.Crew<Bool>

fn attempts(take request: queue.Request<Numbered>) -> queue.Response<Numbered> {
  Attempts.handle(request)
}

fn correct_by_drafts(
  recipe: Recipe,
  pictures: [Input],
  out: cli.File,
  may_replace: Bool,
  tell: concurrent fn(cli.File, Outcome),
) -> Progress {
  folders = Folders.open(out.path(), may_replace) catch _ { return Progress.new(pictures.size) }
  threads = min(cores.count(), pictures.size)

  with Numbers = Counter { count: pictures.size },
      Attempts = queue.Queue<Numbered>.new(max_batch),
      Drafters = cores.Crew<Bool>.new() {
    cores.with_threads(
      Drafters,
      () => {
        var started = 0
        while started < threads and Drafters.start(true) { started += 1 }
        if started == 0 {
          Progress.new(pictures.size)
        } else {
          save_drafts(folders, pictures, tell)
        }
      },
      _ => draft_pictures(recipe, folders, pictures),
    )
  }
}

fn draft_pictures(recipe: Recipe, folders: Folders, pictures: [Input]) {
  claim never uses files except [Folders.draft]
  claim before Folders.draft(_, used, original, name, _) {
    used == recipe and any input in pictures {
      input.error is none and original == input.file.path() and name == name_of(input.file)
    }
  }

  var pieces = Pieces.new(piece_size)
  while Numbers.next() is some(number) {
    Input { file, error } = pictures[number]
    attempt: Attempt = match error {
      some(_) => :gave_up
      none => folders.draft(recipe, file.path(), name_of(file), edit pieces)
    }

    if not queue.put(attempts, Numbered { number, attempt }) { return }
  }
}

// A batch is whatever was drafted while the last was being saved, so a slow disk gets fewer syncs.
fn save_drafts(folders: Folders, pictures: [Input], tell: fn(cli.File, Outcome)) -> Progress {
  var progress = Progress.new(pictures.size), saver = Saver.new(), received = 0
  while received < pictures.size {
    :ok(batch) = take queue.pop_many(attempts, max_batch) else break
    received += batch.size

    var numbers = List<Size>(), drafts = List<Draft>()
    for each in take batch {
      Numbered { number, attempt } = take each
      match take attempt {
        :drafted(draft) => {
          numbers.push(number)
          drafts.push(draft)
        }
        :refused(problem) => progress.outcomes[number] = :refused(problem)
        :gave_up => {}
      }
    }

    for i, saved in saver.save(folders, drafts) {
      if saved is some(counts) { progress.outcomes[numbers[i]] = :saved(counts) }
    }

    progress.tell_in_order(pictures, tell)
  }

  progress
}
