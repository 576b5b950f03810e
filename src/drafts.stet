// The quick way to save pictures. Their results are streamed into hidden drafts, and many drafts
// then share their syncs. As with `io.save`, a draft only gets its name once its bytes are on the
// disk, and only counts as saved once that name is too.
//
// Nothing here says why a file failed. The caller passes that picture to whole.stet, which does.
import io
import system { OpenFile }
import unix { FileControl }
import ./bmp
import ./output_folder { marked_folder, take_turn }
import ./picture { Counts, Pieces }
import ./recipe { Recipe }
import ./results { Job }

// With fewer pictures than this, each file is synced by itself, so as not to wait for what other
// programs have written to the disk.
const worth_syncing_disk = 8

// A picture's two results, written but not yet synced or named.
pub type Draft { name: Text, counts: Counts, to_print: OpenFile, marked: OpenFile }

pub type Attempt = drafted(Draft) | refused(bmp.Problem) | gave_up

// Where the results go. It has to stay open for as long as its drafts are, and other runs wait
// meanwhile.
pub type Folders {
  to_print: io.Folder,
  marked: io.Folder,
  are_on_one_disk: Bool,
  may_replace: Bool,
  _turn: io.Lock,
}

pub fn Folders.open(out: Path, may_replace: Bool) -> Folders {
  claim never uses files except [files.read, io.Folder.open_to_edit, take_turn]
  claim if succeeds {
    was_opened(out, result.to_print) and was_opened(marked_folder(out), result.marked)
  }

  claim if succeeds { result.may_replace == may_replace }

  to_print = io.Folder.open_to_edit(out)
  marked = io.Folder.open_to_edit(marked_folder(out))
  are_on_one_disk = to_print.stat()?.device == marked.stat()?.device
  Folders { to_print, marked, are_on_one_disk, may_replace, _turn: take_turn(out) }
}

spec fn was_opened(path: Path, folder: io.Folder) -> Bool {
  any io.Folder.open_to_edit(named) returned opened { named == path and identical(opened, folder) }
}

// Several cores may call this at once, each with its own `pieces`.
pub fn Folders.draft(
  self,
  recipe: Recipe,
  original: Path,
  name: Str,
  edit pieces: Pieces,
) -> Attempt {
  claim never uses files except [files.read, create, fill, Disk.unlink]
  claim before create(folder, named, _, replacing) {
    named == name
      and replacing == @may_replace
      and (identical(folder, @to_print) or identical(folder, @marked))
  }

  claim before bmp.layout_from(head, _) {
    any io.File.read_exact(file, at, _) returned some(got) {
      file.name == original.display() and at == 0 and got == head
    }
  }

  claim before fill(to_print, marked, file, used, layout, size, _) {
    is_draft_in(@to_print, to_print)
      and is_draft_in(@marked, marked)
      and file.name == original.display()
      and used == recipe
      and bmp.layout_from(file_size: size) returned layout
  }

  claim if result is :drafted(draft) {
    is_draft_in(@to_print, draft.to_print)
      and is_draft_in(@marked, draft.marked)
      and fill returned draft.counts
      and draft.name == name
  }

  @try_draft(recipe, original, name, edit pieces) catch _ { :gave_up }
}

fn Folders.try_draft(
  self,
  recipe: Recipe,
  original: Path,
  name: Str,
  edit pieces: Pieces,
) -> Attempt {
  // A pipe mustn't even be opened, since it can only be read once.
  if io.stat(original)?.kind != :file { return :gave_up }

  file = io.open(original)
  before = file.stat()
  size = Size.of(before.size) else return :gave_up
  head = file.read_exact(0, bmp.header_size) else return :gave_up
  layout = bmp.layout_from(head, size) catch problem {
    return if file.stat() == before { :refused(problem) } else { :gave_up }
  }

  marked = create(@marked, name, size, @may_replace) else return :gave_up
  to_print = create(@to_print, name, size, @may_replace) else {
    discard(marked)
    return :gave_up
  }

  counts = {
    counts = fill(to_print, marked, file, recipe, layout, size, edit pieces)

    // If it was rewritten meanwhile, the drafts may mix two versions of the picture.
    if file.stat() != before { fail file.error(:changed) }
    counts
  } catch _ {
    discard(marked)
    discard(to_print)
    return :gave_up
  }

  :drafted(Draft { name, counts, to_print, marked })
}

// Returns a draft that holds `size` zeros.
fn create(folder: io.Folder, name: Str, size: Size, may_replace: Bool) -> OpenFile? {
  claim never uses files except [Disk.draft, Disk.resize, Disk.unlink]
  claim before Disk.draft(handle, bytes, _, _) {
    identical(handle, folder.handle) and bytes == system.raw_name_bytes(name)
  }

  claim before Disk.draft(_, _, allowed, _) { may_replace or allowed == :nothing }
  claim if result is some(file) {
    any Disk.draft(_, _, _, _) returned :ok(made) { identical(made, file) }
  }

  overwrite: system.Overwrite = if may_replace { :writable } else { :nothing }
  :ok(file) =
    Disk.draft(folder.handle, system.raw_name_bytes(name), overwrite, none) else return none

  if Disk.resize(file, size) is :done { return file }
  discard(file)
  none
}

spec fn is_draft_in(folder: io.Folder, file: OpenFile) -> Bool {
  any create(inside, _, _, _) returned some(made) {
    identical(inside, folder) and identical(made, file)
  }
}

// Streams the original's two results into their drafts.
fn fill(
  to_print: OpenFile,
  marked: OpenFile,
  original: io.File,
  recipe: Recipe,
  layout: bmp.Layout,
  size: Size,
  edit pieces: Pieces,
) -> Counts {
  claim never uses files except [files.read, write]
  claim if succeeds {
    Pieces.correct(recipe: recipe, layout: layout, file_size: size) returned result
  }

  // Each draft only gets the bytes of its own result, for the original as it was read.
  claim before write(_, _, _) { reads_came_from(original) }
  claim before write(file, at, piece) {
    every contents: List<u8> {
      job = Job { recipe, layout, file: contents }
      if contents.size == size and picture.was_read(contents) {
        (identical(file, to_print) and job.has(:to_print, at, piece))
          or (identical(file, marked) and job.has(:marked, at, piece))
      }
    }
  }

  pieces.correct(
    recipe,
    layout,
    size,
    (at, edit into) => {
      if original.read_at(at, edit into) != into.size { fail original.error(:changed) }
    },
    (at, to_print_piece, marked_piece) => {
      claim if succeeds {
        was_written(marked, at, marked_piece) and was_written(to_print, at, to_print_piece)
      }

      write(marked, at, marked_piece)
      write(to_print, at, to_print_piece)
    },
  )
}

// Each piece that's been read was read in full from this file, at its own offset.
spec fn reads_came_from(original: io.File) -> Bool {
  every picture.read_piece(_, at, into) returned _ {
    any io.File.read_at(file, offset, got) returned count {
      file.name == original.name and offset == at and got == into and count == into.size
    }
  }
}

spec fn was_written(file: OpenFile, at: Int, piece: [u8]) -> Bool {
  any write(to, offset, bytes) returned _ {
    identical(to, file) and offset == at and bytes == piece
  }
}

const zero_page = [u8(0); 4096]

// Leaves out the pages of zeros at either end, which the draft has already. Dark clothes that are
// corrected to full ink make long runs of them.
fn write(file: OpenFile, at: Int, piece: [u8]) {
  claim never uses files except [OpenFile.write_at]
  claim before OpenFile.write_at(written, offset, part) {
    identical(written, file) and appears_at(piece, part, offset - at)
  }

  // Only zeros are left out.
  claim if succeeds {
    every i in 0..piece.size {
      piece[i] == 0
        or any OpenFile.write_at(_, offset, part) returned _ {
          offset <= at + i < offset + part.size
        }
    }
  }

  var from = 0, to = piece.size
  while piece[from..].starts_with(zero_page) { from += zero_page.size }
  while piece[from..to].ends_with(zero_page) { to -= zero_page.size }
  if from < to { file.write_at(at + from, piece[from..to]) }
}

// Saves the drafts of one `Folders`, a batch at a time.
pub type Saver { has_lost_writes: Bool }

pub fn Saver.new() -> Saver { Saver { has_lost_writes: false } }

// Returns each draft's counts if both of its files are now durable under their names, or else none.
//
// Two files can't get their names at once. So an earlier picture to print goes first, then the
// marked copy is named, and then the new picture to print, with a sync after each step. Wherever
// that stops, a picture to print has its own marked copy.
pub fn Saver.save(edit self, folders: Folders, take drafts: List<Draft>) -> List<Counts?> {
  claim never uses files except [
    FileControl.sync_filesystem,
    OpenFile.sync,
    io.Folder.sync,
    io.Folder.exists,
    io.Folder.remove,
    Disk.publish,
    Disk.unlink,
  ]

  claim before io.Folder.remove(folder, name, _) {
    folders.may_replace
      and identical(folder, folders.to_print)
      and any draft in drafts { name == draft.name }
  }

  are_synced = drafts.size >= worth_syncing_disk and @sync_disk(folders)

  // The disk reports a lost write just once, and it may have been to a draft of a later batch.
  var is_clear = List<Bool>()
  for draft in drafts {
    is_whole = not @has_lost_writes and (are_synced or draft.sync())
    is_clear.push(is_whole and folders.make_way(draft.name))
  }

  // Even if nothing was there, a run that was killed may have removed it without a sync.
  if is_clear.has(true) and not sync_names(folders.to_print) { is_clear.fill(false) }

  var has_marked = List<Bool>()
  for i, draft in drafts { has_marked.push(is_clear[i] and publish(draft.marked)) }
  if has_marked.has(true) and not sync_names(folders.marked) { has_marked.fill(false) }

  var saved = List<Counts?>()
  for i, draft in take drafts {
    if has_marked[i] and publish(draft.to_print) {
      saved.push(draft.counts)
    } else {
      discard(draft.marked)
      discard(draft.to_print)
      saved.push(none)
    }
  }

  if saved.any(counts => counts is not none) and not sync_names(folders.to_print) {
    saved.fill(none)
  }

  saved
}

// Returns true if no picture to print has this name any more.
fn Folders.make_way(self, name: Str) -> Bool {
  if not @may_replace {
    return not (@to_print.exists(name) catch _ { true })
  }

  @to_print.remove(name, durable: false) catch _ { return false }
  true
}

fn Saver.sync_disk(edit self, folders: Folders) -> Bool {
  if @has_lost_writes or not folders.are_on_one_disk { return false }

  match FileControl.sync_filesystem(folders.to_print.handle) {
    :done => return true
    :failed(:invalid) => {}  // This disk can only sync a file at a time.
    else => @has_lost_writes = true
  }

  false
}

fn sync_names(folder: io.Folder) -> Bool {
  folder.sync() catch _ { return false }
  true
}

fn Draft.sync(self) -> Bool {
  @marked.sync() catch _ { return false }
  @to_print.sync() catch _ { return false }
  true
}

fn publish(file: OpenFile) -> Bool {
  Disk.publish(file, even_if_canceled: false, stays_open: false) is :done
}

// This leaves a published file alone. A draft that can't be removed goes when its name is next
// saved.
fn discard(file: OpenFile) { _ = Disk.unlink(file) }
