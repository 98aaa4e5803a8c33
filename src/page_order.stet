// Why a page is a run of the list of all the marker's homes in order.
part of page

// Whether `ordered` is just these homes, each of which comes before the next.
pub spec fn Order.arranges(self, homes: [Home], ordered: [Home]) -> Bool {
  is_permutation(ordered, homes) and every j in 0..ordered.size {
    every i in 0..j { @precedes(key_of(ordered[i]), key_of(ordered[j])) }
  }
}

proof fn skipped_come_first(homes: [Home], ordered: [Home], paging: Paging, at: Int) {
  require paging.order.arranges(homes, ordered) and 0 <= at < ordered.size
  claim paging.skips(ordered[at]) == (at < homes.count(home => paging.skips(home)))

  prove homes.count(home => paging.skips(home)) == ordered.count(home => paging.skips(home))
  prove ordered == ordered[..at] + [ordered[at]] + ordered[at + 1..]

  if paging.skips(ordered[at]) { prove ordered[..at].count(home => paging.skips(home)) == at }
}

proof fn page_begins_as_run(
  page: Page,
  homes: [Home],
  ordered: [Home],
  paging: Paging,
  count: Int,
) {
  require page.is_from(homes, paging) and paging.order.arranges(homes, ordered)
  require 0 <= count <= page.homes.size
  decreases count
  claim ordered.size == homes.size
  claim every i in 0..count { page.homes[i] == ordered[page.skipped + i] }

  if count > 0 {
    page_begins_as_run(page, homes, ordered, paging, count - 1)
    spec at = count - 1
    spec listed = page.homes[at]
    spec due = ordered[page.skipped + at]
    prove every i in 0..ordered.size { paging.skips(ordered[i]) == (i < page.skipped) } by {
      skipped_come_first(homes, ordered, paging, i)
    }

    prove ordered.has(listed) and homes.has(due) and not paging.skips(due)
    prove ordered.count_of(listed) == 1
    prove page.homes.count_of(listed) == 1
    prove every i in 0..at { page.homes[i] != listed and page.homes[i] != due }

    // No home that comes before `due` is `listed`.
    prove every i in 0..page.skipped + at { ordered[i] != listed }

    // So `listed` is no earlier than `due`. If it were later, the page would have left `due` out.
    prove listed == due
  }
}

pub proof fn page_is_run(page: Page, homes: [Home], ordered: [Home], paging: Paging) {
  require page.is_from(homes, paging) and paging.order.arranges(homes, ordered)
  claim ordered.size == homes.size
  claim every i, home in page.homes { home == ordered[page.skipped + i] }

  page_begins_as_run(page, homes, ordered, paging, page.homes.size)
}
