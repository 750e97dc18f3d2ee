// Runs the built server with a long run of retired components between two that aren't, and lists
// both kinds in the largest pages, with the longest texts that are allowed.
import exec
import json { Json }
import tasks
import ./comet { add_component, retire }
import ./running { Saved, client, start }

const largest_page = 500
const scrapped = 2 * largest_page + 1
const workers = 20

data Page is Json { items: List<Saved>, next: Text? }

fn id(number: Int) -> Text { number.zero_pad(64) }

// The first page's reasons take the most memory, and the second's make the longest JSON.
fn reason(number: Int) -> Text {
  (if number <= largest_page { "🔧" } else { "\u{1}" }).repeat(2_000)
}

fn pages(retired: Str) -> List<List<Text>> {
  var found = List<List<Text>>(), cursor = ""
  loop {
    page = client("olive").get_json<Page>(
      "/components?retired={retired}&limit={largest_page}&cursor={cursor}"
    )
    found.push(page.items.map(item => item.id))
    cursor = page.next else return found
  }
}

fn main() {
  var server = start()
  _ = tasks.map_index(scrapped + 2, workers, number => add_component(id(number)))
  _ = tasks.map_index(scrapped, workers, i => retire(id(i + 1), reason(i + 1)))
  _ = exec.stop(server, :kill, 0s)

  server = start()
  if pages("false") != [[id(0), id(scrapped + 1)]] { panic("the plain list is wrong") }

  retired = pages("true")
  if retired.map(page => page.size) != [largest_page, largest_page, 1] { panic("a page is short") }
  if retired.flat_map(page => page) != List.filled_by(scrapped, number => id(number + 1)) {
    panic("the retired list is wrong")
  }

  if exec.stop(server, :term, 10s) is not :exited(0) { panic("the server didn't stop cleanly") }
}
