// Where a margin, a promotion or a row of the calendar holds.
import ./history { Item }
import ./successors { Code }

// A product in one warehouse, or in all of them.
internal data Scope { product: Code, warehouse: Code? }

internal fn Scope.local(item: Item) -> Scope {
  Scope { product: item.product, warehouse: item.warehouse }
}

internal fn Scope.everywhere(item: Item) -> Scope {
  Scope { product: item.product, warehouse: none }
}
