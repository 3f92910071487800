// A slow, plain account of what a plan can fund, which shares no code with the library.
import ./plan { Amount, Category, Expense, Money, PlanYear }

// A small world, so that generated categories overlap and run out.
pub type Service = speech | physio | device | respite
pub type Step = Int where 0 <= it <= 8
pub data SmallCategory { limit: Step, allows: [Bool; 4] }

pub fn amount_of(steps: Step) -> Amount { Money.units(steps * 2505) }

pub fn categories_of(small: [SmallCategory]) -> List<Category> {
  List.filled_by(small.size, at => Category {
    name: "C{at}",
    limit: amount_of(small[at].limit),
    services: Service.all
      .filter(each => small[at].allows[Int(each)])
      .map(each => plan.Name(each.name)),
  })
}

// The most that any allocation can fund. Pick any set of categories: no allocation funds more than
// their limits, plus the expenses that some other category may pay for. By the max-flow min-cut
// theorem, the best allocation meets the least of those bounds.
pub fn most_fundable(year: PlanYear, categories: [Category], expenses: [Expense]) -> Money {
  in_year = expenses.filter(each => year.starts <= each.date <= year.ends)
  var least: Money = in_year.sum(each => each.amount)
  for set in 0..(1 << categories.size) {
    var bound: Money = 0, other_services = List<Text>()
    for at, category in categories {
      if ((set >> at) & 1) == 1 {
        bound += category.limit
      } else {
        for service in category.services { other_services.push(service) }
      }
    }

    for each in in_year {
      if other_services.has(each.service) { bound += each.amount }
    }

    least = min(least, bound)
  }

  least
}
