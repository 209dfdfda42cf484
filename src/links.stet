// Tells whether a link leads out of the working folder, without following it. The runtime would
// deny that too, even in `resolve_inside`, but only after printing a message for a programmer.
import file_details
import io
import system

// No system follows more than this many links in one path, so a loop is left for it to report.
const most_links = 40

// Whether the way from this name to its file leaves the folder at any point, even if it comes back.
// It only chooses the error. If this returns false, the runtime still checks the read that follows.
pub fn leads_out(name: Str) -> Bool {
  here: Path = "."

  // The real folders, none of them a link, that lead from the working folder to where the walk is.
  var folders = List<Text>()

  // The names that are still to be walked. A link's place here is taken by the steps of its target.
  var steps_left: List<Text> = [name], links_followed = 0
  while not steps_left.is_empty() and links_followed <= most_links {
    step = steps_left.remove(0)
    if step == ".." {
      if folders.pop() is none { return true }
      continue
    }

    folders.push(step)  // It only stays there if it turns out to be a folder.

    // This is none for a name that no file can have, such as one with a NUL, so the way ends here.
    path = here.inside(folders.join("/")) else return false
    match io.stat_no_follow(path)?.kind {
      some(:folder) => {}
      some(:link) => {
        _ = folders.pop()
        target = system.decode_file_name(file_details.link_target(path))
        steps_left = steps_of(target) + steps_left
        links_followed += 1

        // A target that starts at the root has to go straight to the working folder.
        if target.starts_with("/") {
          working_folder = steps_of(io.real_path(here))
          if steps_left.first_items(working_folder.size) != working_folder { return true }
          steps_left.remove_range(0, working_folder.size)
          folders.clear()
        }
      }
      // It's a file or it's missing. No path goes on through either, so the way ends here, inside.
      else => return false
    }
  }

  false  // The way has ended at a folder inside, or has too many links for the system to follow.
}

fn steps_of(path: Str) -> List<Text> {
  path.split('/').filter(step => step is not "" | ".").map(step => "{step}")
}
