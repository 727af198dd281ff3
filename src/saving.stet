// The folder of saved pages: saves a puzzle there safely, and tells whether a sheet is its own.
import io
import ./filing { Pages }

// What a save does if the folder already has pages with its number.
pub type IfTaken =
  | refuse    // Any such page is in the way.
  | complete  // Only one that differs is in the way, and those that are missing are added.
  | replace   // They're all removed.

// This page is in the way, so nothing was saved.
pub data InTheWay { name: Text }

// All of the old pages go before any new one comes, so that a failure never mixes two puzzles. The
// sheet goes first and comes last, so that a failure never takes its key from it.
pub fn save(folder: Path, pages: Pages, if_taken: IfTaken) {
  io.make_folders(folder)
  _lock = io.lock("{folder}/")  // Runs take turns, or their pages could be mixed.
  io.sync(folder)               // This run may build on what an interrupted one left.
  files = pages.files()
  surplus = io.list_names(folder).filter(name => pages.is_surplus(name))
  found = surplus + files.keys().filter(name => io.exists("{folder}/{name}"))
  for name in reverse found {
    match if_taken {
      :refuse => fail InTheWay { name }
      :complete => {
        is_same = files.get(name) is some(svg) and has_contents("{folder}/{name}", svg)
        if not is_same { fail InTheWay { name } }
      }
      :replace => io.remove("{folder}/{name}")
    }
  }

  for name, svg in files {
    if not io.exists("{folder}/{name}") { io.save_new("{folder}/{name}", svg) }
  }
}

// The folder has a sheet with this number, and it isn't `svg`.
pub fn has_other_sheet(folder: Path, seed: Int, svg: Str) -> Bool {
  path: Path = "{folder}/{filing.sheet_name(seed)}"
  io.exists(path) and not has_contents(path, svg)
}

fn has_contents(path: Path, svg: Str) -> Bool {
  found = io.stat(path) else return false  // It's a link that leads nowhere.
  found.kind is :file and found.size == svg.size and io.read(path) == svg.bytes
}
