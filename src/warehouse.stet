// Connects the wall to its folder.
import io
import tasks
import ./layout
import ./wall { Wall }
import ./watch { Look, Watch }

// The time between the first two looks, which both come before anything is shown.
const first_settling_time = 200ms

pub type Warehouse { pub readonly wall: Wall, folder: io.Folder, watch: Watch }

pub fn open(path: Path) -> Warehouse {
  folder = io.Folder.open_to_edit(path)

  // A mistyped path fails here, before anything is written in it.
  _ = folder.read(layout.roster)
  folder.make_folders(layout.results)

  var warehouse = Warehouse { wall: Wall.new(Map()), folder, watch: Watch.new() }
  _ = warehouse.look()
  _ = tasks.sleep(first_settling_time)
  warehouse.refresh()
  warehouse
}

pub fn Warehouse.refresh(edit self) {
  look = @look() catch e { return @wall.hold_all(:broken(e.unquoted())) }
  @wall.follow(look, Clock.now())
}

fn Warehouse.look(edit self) -> Look { @watch.look(@folder, (id, run) => @wall.counts(id, run)) }
