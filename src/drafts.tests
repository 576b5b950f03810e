import system { FakeDisk }
import ./samples { scaled_ink }

with Fs, Disk, FileInfo, FileControl = FakeDisk.new()

const earlier = "an earlier result"

fn original(number: Int) -> List<u8> {
  bmp.encode(5, 3, 300, (x, y) => [u8(50 * x), u8(number), u8(y)])
}

fn more_ink() -> Recipe { Recipe { correction: scaled_ink(12) } }

fn corrected(number: Int) -> picture.Corrected { picture.correct(more_ink(), original(number)) }

// Makes pictures named 0, 1 and so on, each with earlier results.
fn set_up(count: Int) -> Folders {
  io.make_folders("in")
  io.make_folders("out/marked")
  for number in 0..count {
    io.save("in/{number}", original(number))
    io.save("out/{number}", earlier)
    io.save("out/marked/{number}", earlier)
  }

  Folders.open("out", may_replace: true)
}

fn attempt(folders: Folders, name: Str) -> Attempt {
  var pieces = Pieces.new(64)
  folders.draft(more_ink(), "in/{name}", name, edit pieces)
}

fn drafts_of(folders: Folders, from: Int, to: Int) -> List<Draft> {
  var drafts = List<Draft>()
  for number in from..to {
    if take attempt(folders, "{number}") is :drafted(draft) { drafts.push(draft) }
  }

  expect drafts.size == to - from
  drafts
}

// A saved picture has both of its new files. Any other has both, old or new, or a marked copy
// alone.
fn expect_results(saved: [Counts?]) {
  for number, counts in saved {
    wanted = corrected(number)
    marked = io.read("out/marked/{number}")
    if io.exists("out/{number}") {
      own = if marked == wanted.marked { wanted.to_print[..] } else { earlier.bytes }
      expect io.read("out/{number}") == own
    } else {
      expect counts is none
    }

    expect marked == wanted.marked or (counts is none and marked == earlier.bytes)
    expect counts is none or counts == wanted.counts
  }
}

test "saved drafts survive a power cut, and only a large batch syncs the whole disk" {
  count = each(1, worth_syncing_disk - 1, worth_syncing_disk)
  folders = set_up(count)
  var saver = Saver.new()
  saved = saver.save(folders, drafts_of(folders, 0, count))
  expect saved.size == count and saved.all(counts => counts is not none)
  expect FileControl.sync_filesystem.calls.size == Int(count == worth_syncing_disk)

  Disk.restart(each(0..4))
  expect_results(saved)
  expect io.list_names("out/marked").size == count
}

// Cuts the power, or has the disk fail, at each step in turn.
fn save_with_fault(folders: Folders, take drafts: List<Draft>) -> List<Counts?> {
  last = 3 * drafts.size + 6
  step = each(0..=last)
  if each(false, true) { Disk.power_loss_after = step } else { Fs.failing_changes = [step] }

  var saver = Saver.new()
  saved = saver.save(folders, drafts)
  Fs.failing_changes = []
  if step == last { expect saved.all(counts => counts is not none) }  // So none was left out.
  saved
}

test "a power cut or a failure at any step of a save leaves whole files" {
  count = each(1, worth_syncing_disk)
  folders = set_up(count)
  drafts = drafts_of(folders, 0, count)
  saved = save_with_fault(folders, drafts)
  Disk.restart(each(0..3))
  expect_results(saved)
}

test "no power cut or failure leaves a picture to print without its marked copy" {
  count = each(1, worth_syncing_disk)
  folders = set_up(count)
  for number in 0..count {
    io.remove("out/{number}")
    io.remove("out/marked/{number}")
  }

  drafts = drafts_of(folders, 0, count)
  _ = save_with_fault(folders, drafts)
  Disk.restart(each(0..9))
  for number in 0..count {
    if io.exists("out/{number}") { expect io.exists("out/marked/{number}") }
  }
}

test "without replacing, no marked copy is named beside a file that has taken the name" {
  _ = set_up(0)
  io.save("in/0", original(0))
  folders = Folders.open("out", may_replace: false)
  drafts = drafts_of(folders, 0, 1)
  Disk.write_file("out/0", earlier.bytes)

  var saver = Saver.new()
  expect saver.save(folders, drafts) == [none]
  expect io.read("out/0") == earlier.bytes and io.list_names("out/marked").is_empty()
}

test "a write that one batch's sync found lost isn't taken as saved in the next" {
  count = worth_syncing_disk
  folders = set_up(2 * count)
  (first, second) = (drafts_of(folders, 0, count), drafts_of(folders, count, 2 * count))

  Fs.failing_syncs = 1
  var saver = Saver.new()
  saved = saver.save(folders, first) + saver.save(folders, second)
  expect FileControl.sync_filesystem.calls.size == 1

  Disk.restart(each(0..4))
  expect_results(saved)
}

test "a disk that can't be synced as a whole has each file synced" {
  folders = set_up(worth_syncing_disk)
  FileControl.sync_filesystem.answer_next(:failed(:invalid))
  var saver = Saver.new()
  saved = saver.save(folders, drafts_of(folders, 0, worth_syncing_disk))
  expect saved.all(counts => counts is not none)

  Disk.restart(each(0..4))
  expect_results(saved)
}

test "marked copies on another disk are synced too" {
  io.make_folders("out/marked")
  Disk.mount("out/marked")
  folders = set_up(worth_syncing_disk)
  var saver = Saver.new()
  saved = saver.save(folders, drafts_of(folders, 0, worth_syncing_disk))
  expect saved.all(counts => counts is not none)

  Disk.restart(each(0..4))
  expect_results(saved)
}

test "a bad picture is refused, and what isn't an ordinary file is left to the caller" {
  folders = set_up(0)
  io.save("in/short", original(0)[..60])
  io.make_folders("in/folder")
  expect attempt(folders, "short") is :refused(:cut_short)
  expect attempt(folders, each("missing", "folder")) is :gave_up
  expect io.list_names("out") == ["marked"] and io.list_names("out/marked").is_empty()
}

test "a draft that meets a full disk is removed" {
  folders = set_up(1)
  Fs.free_bytes = each(0, 70, 150)
  expect attempt(folders, "0") is :gave_up
  expect io.list_names("out") == ["0", "marked"] and io.list_names("out/marked") == ["0"]
}

test "a picture that changes while it's read is given up" {
  folders = set_up(1)
  stat = io.stat("in/0") else panic("it was just saved")

  // The first look at the open file finds an older version than the last does.
  Disk.stat_file.answer_next(:ok(system.Stat { ..stat, inode: stat.inode + 1 }))
  expect attempt(folders, "0") is :gave_up
  expect attempt(folders, "0") is :drafted(_)
}

test "pages of zeros aren't written, and still read back" {
  page = zero_page.size
  var bytes = List.filled(3 * page + each(0, 5), u8(0))
  for _ in 0..each(0..=2) { bytes[each(0, page - 1, page, bytes.size - 1)] = 1 }

  folders = set_up(0)
  file = create(folders.to_print, "dark", bytes.size, may_replace: false)
    else panic("there's room for it")
  write(file, 0, bytes)
  expect publish(file)
  expect io.read("out/dark") == bytes
  if bytes.count(byte => byte != 0) <= 1 {
    expect Disk.write_at.calls.all(call => call.args.data.size < 2 * page)
  }
}
