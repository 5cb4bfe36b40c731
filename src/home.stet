// The wall's folder, for as long as it's the one that staff and scanners reach by its path.
//
// An open folder goes wherever it's moved, so this module hands it out only after checking that.
import io

pub type Home { path: Path, opened: io.Folder }

pub fn open(take path: Path) -> Home { Home { opened: io.Folder.open_to_edit(path), path } }

// It fails if the folder has been moved or replaced. Whatever took its place may belong to another
// election, so the wall doesn't take that over.
pub fn Home.folder(self) -> read io.Folder {
  if io.stat(@path) is some(named) and @opened.stat() is some(own) and named.is_same_file(own) {
    return @opened
  }

  fail io.Error { path: "the wall's folder (moved or replaced)", reason: :changed }
}

// Leaves out the folder's own path, which could push the file's name off the screen.
pub fn Home.describe(self, error: io.Error) -> Text {
  error.unquoted().trim_prefix("{@opened.name.trim_suffix("/")}/")
}
