// Splits a list into numbered pages.

// One page, which has the items from `start` up to `end`.
pub data Page { number: Size, count: Size, start: Size, end: Size }

// A number that's out of range gets the nearest page. An empty list still has one.
pub fn page(wanted: Int, total: Size, page_size: Size) -> Page {
  require page_size > 0
  claim result.start <= result.end <= total and result.end - result.start <= page_size

  count = max(1, total.ceil_div(page_size))
  number = wanted.clamp(1, count)
  Page { number, count, start: (number - 1) * page_size, end: min(total, number * page_size) }
}

expect page(1, 0, 10) == Page { number: 1, count: 1, start: 0, end: 0 }
expect page(-5, 20, 10) == Page { number: 1, count: 2, start: 0, end: 10 }
expect page(9, 21, 10) == Page { number: 3, count: 3, start: 20, end: 21 }
