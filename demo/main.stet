// A plan for four quarters, whose five calculated arrays share the room for three.

import remat { Block, BlockHeap, Calculation, Placement }

const quarters = 4

type Formula = product | difference

// The heap only hands out offsets, so the memory and the formulas are ours.
type Workbook {
  heap: BlockHeap,
  memory: List<Int>,
  names: Map<Block, Text> = Map(),
  formulas: Map<Block, Formula> = Map(),
}

fn Workbook.input(edit self, name: Str, values: [Int]) -> Block {
  place = @heap.add_original(values.size).placement
  @memory[place.offset..place.end()].copy_from(values)
  @names[place.block] = name
  place.block
}

fn Workbook.define(edit self, name: Str, formula: Formula, cost: Int, inputs: [Block]) -> Block {
  block = @heap.define(quarters, cost, inputs)
  @names[block] = name
  @formulas[block] = formula
  block
}

fn calculate(edit memory: [Int], formula: Formula, work: Calculation) {
  for quarter in 0..quarters {
    left = memory[work.inputs[0].offset + quarter]
    right = memory[work.inputs[1].offset + quarter]
    memory[work.output.offset + quarter] = match formula {
      :product => left * right
      :difference => left - right
    }
  }
}

fn report_drops(names: Map<Block, Text>, victims: [Placement]) {
  for victim in victims { Console.print("  drop {names[victim.block]}") }
}

fn Workbook.show(edit self, block: Block) {
  places = @heap.fetch([block], step => match step {
    :start_over(dropped) => report_drops(@names, dropped)
    :allocate(allocation) => report_drops(@names, allocation.dropped)
    :calculate(work) => {
      Console.print("  calculate {@names[work.output.block]} at {work.output.offset}")
      calculate(edit @memory, @formulas[work.output.block], work)
    }
  })

  Console.print("{@names[block]}: {@memory[places[0].offset..places[0].end()]}")
}

fn main() {
  capacity = 6 * quarters
  var book = Workbook { heap: BlockHeap.new(capacity), memory: List.filled(capacity, 0) }
  units = book.input("units", [100, 120, 90, 150])
  price = book.input("price", [9, 9, 10, 10])
  unit_cost = book.input("unit cost", [5, 6, 6, 7])
  revenue = book.define("revenue", :product, 50, [units, price])
  expenses = book.define("expenses", :product, 5, [units, unit_cost])
  profit = book.define("profit", :difference, 1, [revenue, expenses])
  margin = book.define("margin", :difference, 2, [price, unit_cost])
  markup = book.define("markup", :difference, 2, [margin, unit_cost])

  for block in [profit, markup, profit] { book.show(block) }

  // A request that can't be met is explained before any of it is done.
  everything = [revenue, expenses, profit, margin, markup]
  _ = book.heap.preview(everything) catch why {
    Console.print("all five at once: {why}")
    return
  }
}
