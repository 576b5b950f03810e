// What's at a path. Each of these returns false if nothing is.
import file_details
import io

// A link doesn't count, even if it leads to an ordinary file.
pub fn is_ordinary_file(path: Path) -> Bool {
  file_details.metadata(path, follow: false)?.kind == :file
}

pub fn is_link(path: Path) -> Bool { file_details.metadata(path, follow: false)?.kind == :link }

// A link to a pipe does count, since that's what /dev/stdin may be.
pub fn is_pipe(path: Path) -> Bool { io.stat(path)?.kind == :pipe }
