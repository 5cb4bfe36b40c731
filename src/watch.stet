// Follows the files in the warehouse's folder.
//
// Each look reads the files themselves, since an edit can keep a file's size and time.
import codec
import io
import sha256
import ./layout
import ./scanner { Digest, Digests }

pub data File { bytes: List<u8>, digest: Digest }

// A file has settled once two looks in a row agree, so one that's half copied isn't judged.
pub type Content =
  | settled(Frozen<File>)
  | changing
  | unreadable(reason: Text)
  // A result that had settled, and was overwritten or removed before its turn to be judged.
  | replaced(Frozen<File>)

// By path.
pub type Files = Map<Text, Content>

pub data RunFile { run: Size, content: Content }

pub data Look {
  definitions: Files = Map(),
  // Each scanner's runs, once each and in order of number.
  runs: Map<Text, List<RunFile>> = Map(),
  // The names in results/ that don't say which scanner and run they're for.
  strays: List<Text> = [],
  // The names in results/, right or wrong, by their likely owner.
  by_owner: Map<Text, List<Text>> = Map(),
}

pub fn Look.digests(self) -> Digests {
  claim every path: Text { result.get(path) == digest_of(@definitions, path) }

  var digests = Digests()
  for path, content in @definitions {
    if content is :settled(file) { digests[path] = file.digest }
  }

  digests
}

pub fn Look.runs_of(self, id: Str) -> [RunFile] { @runs.get(id) else [] }

// The first file that seems to be a result of this scanner, but isn't named as one.
pub fn Look.misnamed_for(self, id: Str) -> Text? {
  names = try @by_owner.get(id.lower_ascii())
  name = try names.first_where(other => layout.parse_result_name(other)?.0 != some(Text(id)))
  "{layout.results}/{name}"
}

pub spec fn digest_of(files: Files, path: Text) -> Digest? {
  if files.get(path) is some(:settled(file)) { file.digest } else { none }
}

pub type Watch { previous: Map<Text, Frozen<File>> = Map() }

pub fn Watch.new() -> Watch { Watch {} }

// It fails if a folder can't be listed.
pub fn Watch.look(edit self, folder: io.Folder) -> Look {
  earlier = replace(edit @previous, Map())
  var look = Look {}
  for path in definition_paths(folder) { look.definitions[path] = @read(folder, path, earlier) }

  // The results come second, so a look that sees a changed ballot sees every run from before it.
  for name in visible_names(folder, layout.results) {
    if layout.likely_owner(name) is some(owner) {
      look.by_owner.get_or_insert(owner, []).push(name)
    }

    (id, run) = layout.parse_result_name(name) else {
      look.strays.push(name)
      continue
    }

    content = @read(folder, layout.result_file(id, run), earlier)
    look.runs.get_or_insert(id, []).push(RunFile { run, content })
  }

  for _, edit files in look.runs {
    files.sort_by(file => file.run)

    // A file that's replaced while its folder is being listed can be listed twice.
    files.dedup_by(file => file.run)
  }

  look
}

fn Watch.read(
  edit self,
  folder: io.Folder,
  path: Str,
  earlier: Map<Text, Frozen<File>>,
) -> Content {
  bytes = folder.read(path) catch e { return :unreadable(e.unquoted()) }
  if earlier.get(path) is some(file) and file.bytes == bytes {
    @previous[path] = file
    return :settled(file)
  }

  @previous[path] = Frozen.of(File { digest: codec.hex(sha256.sha256(bytes)), bytes })
  :changing
}

// The highest run that has a file for this scanner, even a half-written one, or else 0.
pub fn newest_run(folder: io.Folder, id: Str) -> Size {
  runs = visible_names(folder, layout.results).filter_map(name => layout.parse_result_name(name))
  runs.filter(((owner, _)) => owner == id).map(((_, run)) => run).max() else 0
}

fn definition_paths(folder: io.Folder) -> List<Text> {
  var paths: List<Text> = [layout.roster]
  for parent in [layout.ballots, layout.decks] {
    for name in visible_names(folder, parent) {
      if name.ends_with(".csv") { paths.push("{parent}/{name}") }
    }
  }

  paths
}

// Editors and copying tools keep their temporary files under names that begin with a dot.
fn visible_names(folder: io.Folder, parent: Str) -> List<Text> {
  folder.list_names(parent).filter(name => not name.starts_with("."))
}
