// What's loaded, and where the parents are in it.
import ./folder { Folder }
import ./plan { Plan }

pub data App {
  folder: Folder,
  plan: Frozen<Plan>,  // shared, since the App is copied for each key
  opened: Set<Text> = Set(),
  prints_on_exit: Bool = false,
}

pub fn App.load(folder: Folder) -> App { App { folder, plan: Frozen.of(folder.read_plan()) } }
