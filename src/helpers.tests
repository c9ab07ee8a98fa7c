// Helpers that several files of tests share. They use the program's own code, so they're kept out
// of model.tests.
import ./layout { Id, Layout }
import ./model { Model }
import ./parser
import ./sizes { Sizes }

// Returns a layout's sizes, and its last type.
pub fn measured(text: Str) -> (Sizes, Id) {
  layout = parser.parse(text)
  message = layout.definitions.last() else panic("a layout has a definition")
  (Sizes.new(layout), message.part)
}

// Returns every list, in the order of the model's numbers.
pub fn all_lists(layout: Layout) -> List<Id> {
  List.filled_by(layout.parts.size, id => Id(id)).filter(id => layout.is_list(id))
}

pub fn number_of(layout: Layout, list: Id) -> Int {
  all_lists(layout).find(list) else panic("the part is a list")
}

// Returns the model, once these lists' limits have been edited in turn.
pub fn edited(model: Model, layout: Layout, changes: [(Id, Int)]) -> Model {
  var limits = model.lists().sorted_by(list => list.number).map(list => list.limit)
  for (list, limit) in changes {
    for number in model.sharing(number_of(layout, list)) { limits[number] = limit }
  }

  model.with_limits(limits)
}
