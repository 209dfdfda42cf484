// Tells whether a link leads out of the working folder, without following it. The runtime would
// deny that too, even in `resolve_inside`, but only after printing a message for a programmer.
import file_details
import io
import system

// No system follows more than this many links in one path, so a loop is left for it to report.
const most_links = 40

// Whether the way from this name to its file leaves the folder at any point, even if it comes back.
pub fn leads_out(name: Str) -> Bool {
  here: Path = "."
  var reached = List<Text>(), ahead: List<Text> = [name], links_followed = 0
  while not ahead.is_empty() and links_followed <= most_links {
    step = ahead.remove(0)
    if step == ".." {
      if reached.pop() is none { return true }
      continue
    }

    reached.push(step)
    path = here.inside(reached.join("/")) else return false
    match io.stat_no_follow(path)?.kind {
      some(:folder) => {}
      some(:link) => {
        _ = reached.pop()
        target = system.decode_file_name(file_details.link_target(path))
        ahead = steps_of(target) + ahead
        links_followed += 1
        if target.starts_with("/") {
          folder = steps_of(io.real_path(here))
          if ahead.first_items(folder.size) != folder { return true }
          ahead.remove_range(0, folder.size)
          reached.clear()
        }
      }
      else => return false
    }
  }

  false
}

fn steps_of(path: Str) -> List<Text> {
  path.split('/').filter(step => step is not "" | ".").map(step => "{step}")
}
