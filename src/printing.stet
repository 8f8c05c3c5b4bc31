// Printers, the slots that are reserved at them, and the titles that go in those slots.
import json { Json }

pub type Name = Text
  where not it.is_blank() and it.char_count() <= 200, "must be 1 to 200 characters"

pub type Quantity = Int where 1 <= it <= 100_000_000

pub type Binding = hardcover | paperback | spiral | saddle_stitch | loose_leaf
pub Binding is Json

pub type Bindings = List<Binding> where 1 <= it.size <= 5, "must list 1 to 5 bindings"

pub data Printer { name: Name, bindings: Bindings, min_quantity: Quantity, max_quantity: Quantity }
  where min_quantity <= max_quantity, "min_quantity can't be over max_quantity"

pub Printer is Json
