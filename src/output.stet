// Writes the answers. For `find`, that's every entry in order, and then the connecting links by
// cluster.
import file_changes { Writer }
import io
import ./balance { Balance }
import ./bins { Bins }
import ./chains { Chain }
import ./clusters { Answer }
import ./first_round { Dealt, Section, Unwound }
import ./lanes
import ./pages { Page }
import ./rows { Entry }
import ./sorter { Runs }
import ./syncing
import ./tapes { Tape }
import ./turns

const page_bytes = 1 << 16

// What a run has to write. A chain is none if nothing joins its two ends.
pub type Found = clusters(Answer) | chain(from: Entry, to: Entry, chain: Chain?)

// How many lines of each kind were written. Only clusters are counted.
pub data Totals { entries: Size = 0, links: Size = 0 }

// Writes from one core, since `add` can't be called on others.
pub fn write(take found: Found, add: fn([u8]) fails io.Error) -> Totals? {
  claim if succeeds and (old found) is :clusters(_) { check returned _ }

  match take found {
    :clusters(:labels(labels, by_cluster)) => write_labels(labels, by_cluster, add)
    :clusters(:batched(unwound)) => {
      balance = write_section(:entries, unwound.entries, add)
      dealt = lanes.map(unwound.lane_count(), lane => unwound.deal_links(lane))
      finish_batched(unwound, dealt, balance, links => write_section(:links, links, add))
    }
    :chain(from, to, chain) => {
      write_chain(chain, from, to, add)
      none
    }
  }
}

// Writes the same, and from all cores if the answer was found in batches.
pub fn save(take found: Found, edit out: Writer) -> Totals? {
  claim if succeeds and (old found) is :clusters(_) { check returned _ }

  match take found {
    :clusters(:batched(unwound)) => {
      plan = unwound.plan
      (balance, dealt) = turns.save_entries(unwound, edit out)
      totals = finish_batched(unwound, dealt, balance, links => {
        turns.save_section(:links, links, plan, edit out)
      })

      syncing.finish(plan.sync_interval, edit out)
      totals
    }
    other => {
      totals = write(other, text => syncing.add(text, syncing.one_core_interval, edit out))
      syncing.finish(syncing.one_core_interval, edit out)
      totals
    }
  }
}

// The rest of a batched answer, once its entries have been written and its links dealt.
fn finish_batched<E>(
  take unwound: Unwound,
  take dealt: Dealt,
  entries_balance: Balance,
  write_links: fn(Bins) -> Balance fails E,
) -> Totals {
  claim if succeeds { check returned _ }

  entry_count = unwound.entries.record_count()
  links = unwound.into_links(dealt)
  var balance = write_links(links)
  balance.merge(entries_balance)
  check(balance)
  Totals { entries: entry_count, links: links.record_count() }
}

fn write_section(section: Section, bins: Bins, add: fn([u8]) fails io.Error) -> Balance {
  var page = Page(page_bytes)
  bins.each_sorted(0, bins.count(), part => page.write_with(section, part, part.order, add))
  page.balance
}

fn write_labels(take labels: Tape, take by_cluster: Runs, add: fn([u8]) fails io.Error) -> Totals {
  claim if succeeds { check returned _ }

  var page = Page(page_bytes), totals = Totals {}
  labels.each(label => {
    if page.is_full() { page.turn(add) }
    page.add_entry(label.key, label.value)
    totals.entries += 1
  })

  by_cluster.each(row => {
    if row.key != row.value {
      if page.is_full() { page.turn(add) }
      page.add_link(row.link, row.key)
      totals.links += 1
    }
  })

  page.turn(add)
  check(page.balance)
  totals
}

// It comes before a save is finished, so a wrong answer doesn't replace the output file.
fn check(balance: Balance) {
  claim balance.is_even()

  if not balance.is_even() { panic("a cluster doesn't have one fewer links than entries") }
}

// Entries and links alternate, from FROM to TO.
fn write_chain(found: read Chain?, from: Entry, to: Entry, add: fn([u8]) fails io.Error) {
  chain = found else return add("no chain joins {from} and {to}\n")
  var page = Page(page_bytes)
  page.add_chain_entry(from)
  chain.each_end(end => {
    if page.is_full() { page.turn(add) }
    page.add_chain_link(end.link, end.value)
    if page.is_full() { page.turn(add) }
    page.add_chain_entry(end.far_end().key)
  })

  page.turn(add)
}
