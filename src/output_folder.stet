// Where `apply`'s results go. A picture to print has its original's name in the output folder, and
// its marked copy has that name in a folder below it.
import cli
import io

pub fn marked_folder(out: Path) -> Path { "{out}/marked" }

// Returns that folder's name for a message, with `out` as the owner typed it.
pub fn marked_folder_text(out: cli.File) -> Text { "{out.text()}/marked" }

// Returns the name that both of a picture's results get.
pub fn name_of(file: cli.File) -> Text {
  (first, last) = file.setting().path_text().cut_last('/')
  last else first
}

pub fn to_print_path(file: cli.File, out: cli.File) -> Path { "{out.path()}/{name_of(file)}" }

pub fn marked_path(file: cli.File, out: cli.File) -> Path {
  "{marked_folder(out.path())}/{name_of(file)}"
}

// Waits until no other run is saving results in `out`, and keeps the others waiting until the lock
// is dropped or this run ends, however it ends.
pub fn take_turn(out: Path) -> io.Lock { io.lock("{marked_folder(out)}/") }
