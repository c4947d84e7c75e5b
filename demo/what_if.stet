import remat { Block, BlockHeap, Placement }

// Each figure is one number, and each formula is a weighted sum of its inputs.
type Budget { heap: BlockHeap, memory: List<Int>, weights: Map<Block, List<Int>> = Map() }

fn Budget.show(edit self, block: Block, stale: [Placement]) {
  var calculated = List<Int>()
  places = @heap.fetch([block], step => if step is :calculate(work) {
    var sum = 0
    for at, weight in @weights[work.output.block] {
      sum += weight * @memory[work.inputs[at].offset]
    }

    @memory[work.output.offset] = sum
    calculated.push(Int(work.output.block))
  })

  dropped = stale.map(place => Int(place.block))
  Console.print("dropped {dropped}, calculated {calculated}: {@memory[places[0].offset]}")
}

fn main() {
  var budget = Budget { heap: BlockHeap.new(8), memory: List.filled(8, 0) }
  units = budget.heap.add_original(1).placement
  staff = budget.heap.add_original(1).placement
  sales = budget.heap.define(size: 1, cost: 50, inputs: [units.block])
  wages = budget.heap.define(size: 1, cost: 20, inputs: [staff.block])
  profit = budget.heap.define(size: 1, cost: 1, inputs: [sales, wages])
  budget.memory[units.offset] = 100
  budget.memory[staff.offset] = 3
  budget.weights[sales] = [9]
  budget.weights[wages] = [200]
  budget.weights[profit] = [1, -1]
  budget.show(profit, [])

  // What if we sell more? Overwrite the original, and say so.
  budget.memory[units.offset] = 120
  var stale = budget.heap.revise([units.block])
  budget.show(profit, stale)

  // The wages had the wrong rate. Only their arithmetic changes.
  budget.weights[wages] = [210]
  stale = budget.heap.revise([wages])
  budget.show(profit, stale)

  // The actual sales come in, and take the forecast's place.
  actuals = budget.heap.add_original(1).placement
  budget.memory[actuals.offset] = 1000
  stale = budget.heap.redefine(sales, size: 1, cost: 1, inputs: [actuals.block])
  budget.weights[sales] = [1]
  budget.show(profit, stale)
}
