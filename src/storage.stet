// Keeps each saved sheet as JSON, in a file NAME.sheet in the working folder.
import file_changes { Snapshot }
import io
import json
import ./links
import ./sheet { Sheet }

const extension = ".sheet"

pub type Name = Text where not it.is_empty() and not it.has('/') and not it.has('\\')

// A file as this session last read or wrote it.
pub type Saved { pub readonly name: Name, pub readonly sheet: Sheet, contents: List<u8> }

// Whether this is the sheet's file, just as it was then.
pub spec fn Saved.is_file(self, path: Path, contents: [u8]) -> Bool {
  path == path_of(@name) and contents == @contents
}

pub type Problem =
  | missing(Name)
  | damaged(Name, reason: Text)
  | taken(Name)
  | changed(Name)
  | link_out(Name)
  | save_to_link(Name)

pub fn Problem.message(self) -> Text {
  match self {
    :missing(name) => "there's no sheet named \"{name}\"; \"sheets\" lists them"
    :damaged(name, reason) => "{file_name(name)} isn't a valid sheet: {reason}"
    :taken(name) => "there's already a sheet named \"{name}\"; \"save! {name}\" replaces it"
    :changed(name) => "something else has changed \"{name}\"; \"save! {name}\" replaces it"
    :link_out(name) => "\"{name}\" is a link out of this folder; copy the sheet here to use it"
    :save_to_link(name) => "\"{name}\" is a link, so it can't be saved to; use another name"
  }
}

pub fn open(name: Name) -> Saved {
  // A file that holds what was saved opens as that sheet.
  claim every io.read(path, _) returned contents {
    path == path_of(name) and every sheet: Sheet {
      if is_file_of(contents, sheet) { succeeds and result.sheet == sheet }
    }
  }

  claim if succeeds {
    result.name == name and any io.read(_, _) returned contents { result.contents == contents }
  }

  contents = io.read(path_to_read(name)) catch io.Error { reason: :missing, .. } {
    fail Problem.missing(name)
  }

  sheet = json.decode_saved<Sheet>(contents) catch e { fail Problem.damaged(name, "{e}") }
  Saved { name, sheet, contents }
}

// Whether the file can still be read, and is as this session last read or wrote it.
pub fn Saved.is_intact(self) -> Bool {
  claim if result {
    any io.read(path, _) returned contents { @is_file(path, contents) }
  }

  {
    path = path_to_read(@name)

    // Reading a named pipe would wait for ever.
    io.stat(path)?.kind == :file and io.read(path, @contents.size) == @contents
  } catch _ {
    false
  }
}

pub fn save(name: Name, sheet: Sheet, last: Saved?) -> Saved {
  // It writes this sheet, and only over nothing or over what this session has seen there.
  claim never uses files except [io.stat_no_follow, Snapshot.replace_if_unchanged]
  claim before Snapshot.replace_if_unchanged(expected, path, contents, _) {
    path == path_of(name)
      and is_file_of(contents, sheet)
      and if expected.bytes is some(replaced) {
        last is some(seen) and seen.name == name and seen.contents == replaced
      }
  }

  claim if succeeds {
    result.name == name
      and result.sheet == sheet
      and any Snapshot.replace_if_unchanged(_, _, contents, _) returned _ {
        result.contents == contents
      }
  }

  contents = encode(sheet).into_bytes()
  known = if last is some(saved) and saved.name == name { some(copy saved.contents) } else { none }
  Snapshot { bytes: known }.replace_if_unchanged(
    path_to_save(name),
    contents,
  ) catch io.Error { reason: :changed, .. } {
    fail if known is none { Problem.taken(name) } else { Problem.changed(name) }
  }

  Saved { name, sheet, contents }
}

pub fn overwrite(name: Name, sheet: Sheet) -> Saved {
  claim never uses files except [io.stat_no_follow, io.save]
  claim before io.save(path, contents, _) { path == path_of(name) and is_file_of(contents, sheet) }

  claim if succeeds {
    result.name == name
      and result.sheet == sheet
      and any io.save(_, contents, _) returned _ { result.contents == contents }
  }

  contents = encode(sheet).into_bytes()
  io.save(path_to_save(name), contents)
  Saved { name, sheet, contents }
}

pub fn list() -> List<Text> {
  io.list_names(".").filter_map(file => file.strip_suffix(extension).map(name => "{name}"))
}

spec fn is_file_of(contents: [u8], sheet: Sheet) -> Bool {
  is_utf8(contents)
    and not contents.starts_with("\u{feff}")
    and json.means_as_saved(contents, sheet)
}

fn file_name(name: Name) -> Text { "{name}{extension}" }

fn path_of(name: Name) -> Path { "./{file_name(name)}" }

fn path_to_read(name: Name) -> Path {
  if links.leads_out(file_name(name)) { fail Problem.link_out(name) }
  path_of(name)
}

fn path_to_save(name: Name) -> Path {
  if io.stat_no_follow(path_of(name))?.kind == :link { fail Problem.save_to_link(name) }
  path_of(name)
}

fn encode(sheet: Sheet) -> Text {
  // What's saved reads back as the same sheet.
  claim is_file_of(result, sheet) and json.try_decode<Sheet>(result) == sheet

  json.pretty(json.encode(sheet)) + "\n"
}
