// Answers a drone's checks, with reports of what loading would do.
import cores
import ./forecast { Report }
import ./geometry { Tile }
import ./library { Library }
import ./link { Link }
import ./loading { Loading }
import ./outdated
import ./wire { Check }

// `counts_outdated` says that outdated spares would be discarded before any loading.
pub fn answer(
  loading: Loading,
  edit link: Link,
  library: Library,
  check: Check,
  counts_outdated: Bool,
) fails NoAnswer {
  // **A check gives no order,** and changes nothing that loading goes by. It only reads `loading`,
  // so it uses no try.
  claim before Link.send(_, sent) {
    sent is :report(page) and page.number == check.number and page.first == check.first
  }

  claim link.order == old link.order and link.grid == old link.grid
  claim identical(link.declared, old link.declared)

  // A new number always gets a new report.
  claim before Link.keep_report(_, number, report) {
    number == check.number and last make_report returned made and identical(report, made)
  }

  claim if succeeds {
    link.check_number == max(check.number, old link.check_number)
  }

  if check.number > link.check_number {
    link.keep_report(check.number, make_report(loading, library, counts_outdated))
  }

  link.send_page(check)
}

// Unlike a verdict, it needs every tile's file even once the time is up, to give the reasons.
fn make_report(loading: Loading, library: Library, counts_outdated: Bool) -> Report fails NoAnswer {
  claim before forecast.report(inventory, current, _, _, _) {
    identical(inventory, loading.inventory)
      and last Library.survey(source, asked) returned found
      and source == library
      and asked == loading.inventory.corridor.tiles
      and identical(current, found)
  }

  claim if succeeds {
    any forecast.report returned made { identical(result, made) }
  }

  spares = if counts_outdated { outdated.find(loading, library) } else { Set<Tile>() }
  current = library.survey(loading.inventory.corridor.tiles)
  has_time = loading.has_time()
  cores.compute(() => forecast.report(loading.inventory, current, loading.tries, has_time, spares))
    else fail NoAnswer {}
}
