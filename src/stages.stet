// Takes a session through its stages: the plan, any outdated spares, the loading and the verdict.
import cores
import ./checks
import ./corridor { Corridor }
import ./inventory { Inventory }
import ./library { Library }
import ./link { Ended, Link }
import ./loading { Loading }
import ./outdated
import ./verdicts
import ./wire { Refusal }

// `clears_outdated` is the option --discard-outdated.
pub fn run(take link: Link, library: Library, clears_outdated: Bool) {
  // With the option, outdated spares are discarded once, before any loading. Without it, they
  // aren't.
  claim outdated.discard.calls.size <= if clears_outdated { 1 } else { 0 }
  claim before serve(_, _, _) { not clears_outdated or outdated.discard returned _ }

  {
    var loading = accept_plan(edit link, library, clears_outdated) catch Refusal(reason) {
      return link.refuse(reason)
    }

    if clears_outdated { outdated.discard(edit loading, edit link, library) }
    serve(edit loading, edit link, library)
  } catch e {
    match e {
      Ended(_) | NoAnswer(_) => {}
    }
  }
}

// Answers checks until the drone asks for its first order.
fn accept_plan(edit link: Link, library: Library, clears_outdated: Bool) -> Loading {
  claim if succeeds { result.follows(link) }

  (given, first_check) = link.receive_plan()
  (grid, opened_at) = (link.grid, link.opened_at)
  loading = cores.compute(() => {
    corridor = Corridor.of(given.route, grid) catch _ { fail Refusal.too_large }
    Loading(Inventory(corridor, given.capacity, given.held), opened_at + given.pad_time)
  }) else fail NoAnswer {}

  // Saying this first keeps the loop's proof quick.
  prove identical(loading.inventory.held, link.declared.held)
  var next = first_check
  while next is some(check) {
    invariant loading.follows(link)  // A check changes neither side.

    checks.answer(loading, edit link, library, check, counts_outdated: clears_outdated)
    next = link.wait_for_start()
  }

  loading
}

// Loads and gives a verdict, and again each time that the drone repeats its last DONE.
fn serve(edit loading: Loading, edit link: Link, library: Library) fails Ended | NoAnswer {
  proved require loading.follows(link)

  loop {
    loading.load_in_order(edit link, library)
    if not verdicts.conclude(loading, link, library) { continue }
    while link.wait_for_repeat() is some(check) {
      checks.answer(loading, edit link, library, check, counts_outdated: false)
    }
  }
}
