// Calls the library with no files: a product that changed its code, and then ran out of stock.
import stock_classes { Facts, History, Margin, Policy, Replacement, Sales, Successors, classify }
import time

fn main() {
  through = time.Date { year: 2027, month: 1, day: 3 }
  links = [Replacement { old_code: "CAFE-200G", new_code: "CAFE-180G" }]
  var history = History(through, Successors(links))
  for weeks_ago in 30..52 {
    week = through.plus_days(-7 * weeks_ago) else panic("that's within the calendar")
    history.add(Sales {
      warehouse: "GDL",
      product: "CAFE-200G",
      week,
      units: 120,
      days_in_stock: 7,
    })
  }

  facts = Facts { margins: [Margin { product: "CAFE-180G", margin: 21.00 }] }
  for item, assessment in classify(history, facts, Policy { margin: 3 }) {
    Console.print("{item.product} in {item.warehouse} is {assessment.class}")
    for reason in assessment.reasons { Console.print("  {reason}") }
    if assessment.distances.variation is some(gap) {
      Console.print("  {gap.points} points from {gap.next}")
    }
  }
}
