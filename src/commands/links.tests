// Links in the folder of policies that `run` is given.
import file_details
import io
import random
import system
import server/scenarios { run_command, write_file }
import ../testing/tool { refused, with_tool }

fn with_folder(scene: fn()) {
  with_tool(() => {
    io.make_folders("L")
    for name in ["L/v1.policy", "L/other.policy"] { write_file(name, "default log") }
    write_file("t", "start a\nattach a other\nattach a web")
    scene()
  })
}

fn random_link_target(edit rng: random.Rng) -> Path {
  starts = ["", "", "", "", "./", "/here/", "/here/L/", "/here/alias/"]
  names = ["..", "..", "L", "sub", "sub", "a", "b", "v1.policy", "nothing"]
  steps = List.filled_by(rng.below(3), _ => "{names[rng.below(names.size)]}/")
  last = if rng.chance(0.5) { "v1.policy" } else { names[rng.below(names.size)] }
  system.any_path("{starts[rng.below(starts.size)]}{steps.join("")}{last}")
}

test "a link that passes outside the folder is named, even if it comes back or is broken"
    with scenarios {
  with_folder(() => {
    target: Path = each("../L/v1.policy", "../web.policy", "../nothing", "/here/web.policy")
    link: Path = each("L/web.policy", "L/other.sample")
    file_details.make_symlink(target, link)
    expect run_command("run L t") == refused("{link}: the link leaves the folder")
  })
}

test "links are said to leave the folder exactly when the runtime won't follow them" (seed: u64)
    with scenarios {
  with_folder(() => {
    var rng = random.new(seed)
    io.make_folders("L/sub")
    file_details.make_symlink("L", "alias")
    for _ in 0..10 {
      links: List<Path> = ["L/web.policy", "L/a", "L/b", "L/sub/a"]
      for link in links {
        io.remove(link)
        file_details.make_symlink(random_link_target(edit rng), link)
      }

      folders: List<Path> = ["L", "./L", "/here/L", "alias", "/here/alias"]
      folder = folders[rng.below(folders.size)]
      file = folder.inside("web.policy") else panic("that's a plain name")
      expected = {
        _ = io.read(file)
        ""
      } catch e {
        if e.reason is :denied {
          "{folder}/web.policy: the link leaves the folder"
        } else {
          e.unquoted()
        }
      }

      result = run_command("run {folder} t")
      expect if expected == "" { result.exit_code == 0 } else { result == refused(expected) }
    }
  })
}

test "a sample that's a broken link is no sample, unless it links to itself" with scenarios {
  with_folder(() => {
    file_details.make_symlink("v1.policy", "L/web.policy")
    file_details.make_symlink("nothing", "L/other.sample")
    expect run_command("run L t").exit_code == 0
    file_details.make_symlink("web.sample", "L/web.sample")
    expect run_command("run L t") == refused("L/web.sample: the path or the operation is invalid")
  })
}
