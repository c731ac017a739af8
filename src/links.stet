// Tells whether a link leaves the folder of policies, without looking outside that folder.
//
// This only chooses a message. It's the runtime that refuses such a link, but whenever it does, it
// first prints advice that's meant for the program's author.
part of inputs

// Linux follows no more than this for one path, and takes a longer chain to be a loop.
const max_links = 40

// A link that's broken or loops stays `inside`, unless it has left by then.
type Route = inside | outside | unsure

fn route_of(folder: Path, file: Str) -> Route {
  var here = List<Text>(), ahead: List<Text> = [file], links = 0
  while ahead.pop() is some(name) {
    if name == ".." {
      _ = here.pop() else return :outside
      continue
    }

    here.push(name)
    path = folder.inside(here.join("/")) else break
    kind = io.stat_no_follow(path)?.kind
    if kind == :folder { continue }
    if kind != :link or links == max_links { break }

    _ = here.pop()
    links += 1
    var target = system.decode_file_name(file_details.link_target(path))
    if target.starts_with("/") {
      target = below(folder, target)
        else return if may_go_through(folder, target) { :unsure } else { :outside }
      here.clear()
    }

    ahead.append(names_in(target).reversed())
  }

  :inside
}

// What's left of an absolute path that begins with the folder's real path, or with the absolute
// path that the folder was given by.
fn below(folder: Path, target: Str) -> Text? {
  given = "{folder}"
  if tidied(target).strip_prefix(tidied(io.real_path(folder))) is some(rest) { return rest }
  if given.starts_with("/") { tidied(target).strip_prefix(tidied(given)) } else { none }
}

// The runtime also follows an absolute path that begins with the working folder and then the
// relative path that the folder was given by. Finding the working folder would take wider access.
fn may_go_through(folder: Path, target: Str) -> Bool {
  given = "{folder}"
  is_real = not given.trim_prefix("./").has('/') and io.stat_no_follow(folder)?.kind != :link
  not is_real and not given.starts_with("/") and tidied(target).contains(tidied(given))
}

fn names_in(path: Str) -> List<Text> {
  path.split('/').filter_map(name => if name is "" | "." { none } else { "{name}" })
}

// The path with one slash before and after each name.
fn tidied(path: Str) -> Text { "/" + names_in(path).map(name => "{name}/").join("") }
