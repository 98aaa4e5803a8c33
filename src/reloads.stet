// Holds the listings that are being served, and reads them again for each SIGHUP.
import io
import serving
import settings
import ./listings
import ./tree { Tree }

// The server may start with no homes, but nothing may take them all away.
pub type NonEmptyTree = Tree where it.count() > 0

// A reload swaps the whole tree, and a request keeps the one that it began with.
pub shared port Listings = Loaded { tree, replace }

pub type Loaded { current: Tree }

pub fn Loaded.new(take tree: Tree) -> Loaded { Loaded { current: tree } }

fn Loaded.tree(self) -> Tree { @current }

fn Loaded.replace(edit self, take tree: NonEmptyTree) { @current = tree }

pub fn load(file: Path) -> Tree {
  bytes = io.read(file)
  serving.yielding(() => Tree.new(listings.parse(bytes))) catch e {
    fail settings.invalid("--listings", "{e}")
  }
}

fn load_again(file: Path, is_for_sighup: Bool) -> NonEmptyTree {
  // `on_reload` tries again by itself if the file changed while it was read, which is just when the
  // feed is likely to be halfway through writing it.
  if not is_for_sighup {
    fail settings.invalid("--listings", "it won't be read again until the next SIGHUP")
  }

  NonEmptyTree.of(load(file)) else fail settings.invalid("--listings", "the file has no homes")
}

// A file that's cut between rows looks whole, so the log gives the number of homes.
fn finish_reload(take tree: NonEmptyTree) {
  count = tree.count()
  Listings.replace(tree)
  match count {
    1 => Log.line("reload: serving 1 home")
    else => Log.line("reload: serving {count} homes")
  }
}

// Only the signal says that a new file is complete, so this doesn't watch for changes.
pub fn reload_on_sighup(file: Path) {
  settings.on_reload(
    [file],
    forever,
    is_for_sighup => load_again(file, is_for_sighup),
    finish_reload,
  )
}
