// Sets up the ledger for a family's year, in which the revised plan takes over from the original.
import ./ledger { Budget, Calendar, Ledger }
import ./plan { Category, Name, named }
import ./situation { Situation }

// Returns a ledger in which nothing is funded yet. Its categories are the situation's.
pub fn ledger_for(situation: Situation) -> Ledger {
  calendar = Calendar { year: situation.plan_year, revision_starts: situation.first_revised_day() }
  budgets = situation.categories().map(each => Budget {
    name: each.name,
    limit: each.limit,
    earlier: services_in(situation.original_plan, each.name),
    later: services_in(situation.revised_plan, each.name),
  })

  Ledger.new(calendar, budgets, situation.expenses())
}

fn services_in(categories: [Category], name: Str) -> List<Name> {
  if named(categories, name) is some(category) { category.services } else { [] }
}
