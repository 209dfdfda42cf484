// Keeps each saved sheet as JSON, in a file NAME.sheet in the working folder.
import file_changes { Snapshot }
import io
import json
import ./sheet { Sheet }

const extension = ".sheet"

pub type Name = Text where not it.is_empty() and not it.has('/') and not it.has('\\')

// A file as this session last read or wrote it.
pub type Saved { pub readonly name: Name, pub readonly sheet: Sheet, contents: List<u8> }

pub type Problem = missing(Name) | damaged(Name, reason: Text) | taken(Name) | changed(Name)

pub fn Problem.message(self) -> Text {
  match self {
    :missing(name) => "there's no sheet named \"{name}\"; \"sheets\" lists them"
    :damaged(name, reason) => "{name}{extension} isn't a valid sheet: {reason}"
    :taken(name) => "there's already a sheet named \"{name}\"; \"save! {name}\" replaces it"
    :changed(name) => "something else has changed \"{name}\"; \"save! {name}\" replaces it"
  }
}

pub fn open(name: Name) -> Saved {
  contents = io.read(path_of(name)) catch io.Error { reason: :missing, .. } {
    fail Problem.missing(name)
  }

  sheet = json.decode_saved<Sheet>(contents) catch e { fail Problem.damaged(name, "{e}") }
  Saved { name, sheet, contents }
}

// Only replaces a file if it still holds what `last` says.
pub fn save(name: Name, sheet: Sheet, last: Saved?) -> Saved {
  contents = encode(sheet).into_bytes()
  known = if last is some(saved) and saved.name == name { some(copy saved.contents) } else { none }
  Snapshot { bytes: known }.replace_if_unchanged(
    path_of(name),
    contents,
  ) catch io.Error { reason: :changed, .. } {
    fail if known is none { Problem.taken(name) } else { Problem.changed(name) }
  }

  Saved { name, sheet, contents }
}

pub fn overwrite(name: Name, sheet: Sheet) -> Saved {
  contents = encode(sheet).into_bytes()
  io.save(path_of(name), contents)
  Saved { name, sheet, contents }
}

pub fn list() -> List<Text> {
  io.list_names(".").filter_map(file => file.strip_suffix(extension).map(name => "{name}"))
}

fn path_of(name: Name) -> Path { "./{name}{extension}" }

fn encode(sheet: Sheet) -> Text {
  // What's saved reads back as the same sheet.
  claim json.means_as_saved(result, sheet) and json.try_decode<Sheet>(result) == sheet

  json.pretty(json.encode(sheet)) + "\n"
}
