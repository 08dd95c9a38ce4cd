// Puts counts of pairs in the months in which they were sold. It isn't given the day on which a
// pair came back, so that can't choose a month.
import format { Flat }
import json { Json }
import sql { Row }
import time { Date, YearMonth }
import ./tally { Count, Tally }

// A count, with the earliest and the latest day on which one of its pairs was sold.
pub data Sales is Row { first_sold_on: Date, last_sold_on: Date, count: Count }

fn Sales.month(self) -> YearMonth { @first_sold_on.year_month() }

fn Sales.spans_months(self) -> Bool { @last_sold_on.year_month() != @month() }

pub data MonthRate is Json { month: YearMonth, tally: Flat<Tally> }

pub fn by_month(sales: [Sales], today: Date) -> List<MonthRate> {
  require not sales.any(each => each.spans_months())

  // A month's figures come from all that was sold in that month, and from nothing else.
  claim every row in result {
    identical(row.tally.value, tally.add_up(counts_in(sales, row.month), today))
  }

  // Each month that had a sale is listed once, from the earliest on, and no other month is.
  claim every each in sales {
    any row in result { is_sold_in(each, row.month) }
  }

  claim every row in result {
    any each in sales { is_sold_in(each, row.month) }
  }

  claim every at in 1..result.size { result[at - 1].month < result[at].month }

  months_of(sales)
    .map(month => MonthRate { month, tally: Flat(tally.add_up(counts_in(sales, month), today)) })
}

fn counts_in(sales: [Sales], month: YearMonth) -> List<Count> {
  claim if not sales.any(each => each.spans_months()) {
    result == sales.filter(each => is_sold_in(each, month)).map(each => each.count)
  }

  sales.filter(each => each.month() == month).map(each => each.count)
}

fn months_of(sales: [Sales]) -> List<YearMonth> {
  claim every each in sales { result.has(each.month()) }
  claim every month in result {
    any each in sales { each.month() == month }
  }

  claim every at in 1..result.size { result[at - 1] < result[at] }

  var months = sales.map(each => each.month()).sorted()
  months.dedup()
  months
}

spec fn is_sold_in(sales: Sales, month: YearMonth) -> Bool {
  is_in(sales.first_sold_on, month) and is_in(sales.last_sold_on, month)
}

spec fn is_in(day: Date, month: YearMonth) -> Bool {
  day.year == month.year and day.month == month.month
}
