// Splits a count of any size into pages.
import big { Integer }
import ./goal { Positive }

pub type PageNumber = Integer where it.sign() > 0, "has to be 1 or more"

// `first` is how many phrases come before the page.
pub data Page { number: PageNumber, first: Integer, size: Int }

pub fn page_count(count: Integer, per_page: Positive) -> Integer {
  claim if count.value() >= 0 {
    (result.value() - 1) * per_page < count.value() <= result.value() * per_page
  }

  count.div_rounded(Integer.from_int(per_page), :up) else panic("per_page isn't 0")
}

// Returns none if the page is past the last phrase.
pub fn page(count: Integer, number: PageNumber, per_page: Positive) -> Page? {
  spec before = (number.value() - 1) * per_page
  claim (result is none) == (before >= count.value())
  claim if result is some(found) {
    found.first.value() == before
      and before + found.size == min(number.value() * per_page, count.value())
  }

  first = number.sub_int(1).mul_int(per_page)
  left = count.sub(first)
  if left.sign() <= 0 { return none }
  size = if left.to_int() is some(few) and few < per_page { few } else { per_page }
  Page { number, first, size }
}

test "the pages cover each rank once, in order" {
  count = Integer.from_int(each(0..12))
  per_page: Positive = each(1..5)
  last = try page_count(count, per_page).to_int()
  var covered = Integer.from_int(0)
  for number in 1..=last {
    found = try page(count, Integer.from_int(number), per_page)
    expect found.first == covered and 1 <= found.size <= per_page
    covered = covered.add_int(found.size)
  }

  expect covered == count and page(count, Integer.from_int(last + 1), per_page) is none
}
