// Follows the files in the warehouse's folder.
//
// Each look reads the files themselves, since an edit can keep a file's size and time.
import codec
import io
import sha256
import ./layout
import ./scanner { Digest, Digests }

pub data File { bytes: List<u8>, digest: Digest }

// A file has settled once two looks in a row agree, so one that's half copied isn't judged.
pub type Content = settled(Frozen<File>) | changing | unreadable(reason: Text)

// By path.
pub type Files = Map<Text, Content>

// Any file in results/, with what its name says.
pub data ResultFile {
  path: Text,
  // The scanner that it seems to be for, in lower case, even if it's misnamed.
  likely_owner: Text?,
  // This is none unless it's named SCANNER.runN.csv. No other file is read.
  run: NamedRun?,
}

pub data NamedRun { scanner: Text, number: Size, content: Content = :changing }

pub fn ResultFile.new(name: Str) -> ResultFile {
  ResultFile {
    path: "{layout.results}/{name}",
    likely_owner: layout.likely_owner(name),
    run: layout.parse_result_name(name).map(((scanner, number)) => NamedRun { scanner, number }),
  }
}

// The results are in order of name.
pub data Look { definitions: Files = Map(), results: List<ResultFile> = [] }

pub fn Look.digests(self) -> Digests {
  claim every path: Text { result.get(path) == digest_of(@definitions, path) }

  var digests = Digests()
  for path, content in @definitions {
    if content is :settled(file) { digests[path] = file.digest }
  }

  digests
}

pub spec fn digest_of(files: Files, path: Text) -> Digest? {
  if files.get(path) is some(:settled(file)) { file.digest } else { none }
}

pub type Watch { previous: Map<Text, Frozen<File>> = Map() }

pub fn Watch.new() -> Watch { Watch {} }

// It fails if a folder can't be listed.
pub fn Watch.look(edit self, folder: io.Folder) -> Look {
  earlier = replace(edit @previous, Map())
  var look = Look {}
  for path in definition_paths(folder) { look.definitions[path] = @read(folder, path, earlier) }

  // The results come second, so a look that sees a changed ballot sees every run from before it.
  look.results = list_results(folder)
  for edit file in look.results {
    if edit file.run is some(run) { run.content = @read(folder, file.path, earlier) }
  }

  look
}

fn Watch.read(
  edit self,
  folder: io.Folder,
  path: Str,
  earlier: Map<Text, Frozen<File>>,
) -> Content {
  bytes = folder.read(path) catch e { return :unreadable(e.unquoted()) }
  if earlier.get(path) is some(file) and file.bytes == bytes {
    @previous[path] = file
    return :settled(file)
  }

  @previous[path] = Frozen.of(File { digest: codec.hex(sha256.sha256(bytes)), bytes })
  :changing
}

// This reads none of the files, so none has settled.
pub fn list_results(folder: io.Folder) -> List<ResultFile> {
  visible_names(folder, layout.results).map(name => ResultFile.new(name))
}

fn definition_paths(folder: io.Folder) -> List<Text> {
  var paths: List<Text> = [layout.roster]
  for parent in [layout.ballots, layout.decks] {
    for name in visible_names(folder, parent) {
      if name.ends_with(".csv") { paths.push("{parent}/{name}") }
    }
  }

  paths
}

// Editors and copying tools keep their temporary files under names that begin with a dot.
fn visible_names(folder: io.Folder, parent: Str) -> List<Text> {
  folder.list_names(parent).filter(name => not name.starts_with("."))
}
