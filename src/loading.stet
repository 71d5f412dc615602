// A session from its plan to its verdict.
import cores
import ./corridor { Corridor }
import ./coverage
import ./geometry { Grid }
import ./inventory { Inventory }
import ./library { Library }
import ./link { Link }
import ./plan
import ./wire { Refusal }

pub fn run(take link: Link, library: Library, grid: Grid) {
  // This only fails when the session is over.
  serve(edit link, library, grid) catch _ {}
}

fn serve(edit link: Link, library: Library, grid: Grid) fails link.Ended | NoAnswer {
  inventory = accept_plan(link, grid) catch Refusal(reason) { return link.refuse(reason) }
  loop {
    current = library.survey(inventory.corridor.tiles)
    link.send(:verdict(link.order, coverage.judge(inventory.corridor, inventory.needed, current)))
    link.wait_for_repeat()
  }
}

fn accept_plan(link: Link, grid: Grid) -> Inventory {
  bytes = link.receive_plan()
  cores.compute(() => {
    given = plan.parse(bytes)
    corridor = Corridor.of(given.route, grid) catch _ { fail Refusal.too_large }
    Inventory(corridor, given.capacity, given.held)
  }) else fail NoAnswer {}
}
