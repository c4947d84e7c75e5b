// What is known about each block wherever it is: its size, its cost and what it's calculated from.

import ./readers { Readers }

// Blocks are numbered from 0, in the order that they were added.
pub type Block = index of Graph.nodes

// The two orders in which a priority queue can give out blocks.
fn is_earlier(a: Block, b: Block) -> Bool { a < b }
pub fn is_later(a: Block, b: Block) -> Bool { a > b }

// A number of bytes, or of whatever unit the region is measured in.
pub type Length = Size where it >= 1

// What one calculation costs, in any unit.
pub type Cost = Int where it >= 0

// How many dependencies a node has room for. Few formulas read more.
pub const inline_count = 4

// All that a walk reads about most blocks, in half a cache line.
pub data Node {
  cost: Cost,
  // Its first dependencies. If it has fewer, the rest are the block itself.
  first: [Block; inline_count],
  dependency_count: u32,
}

inline fn Node.new(block: Block, cost: Cost, dependencies: [Block]) -> Node {
  claim result.cost == cost and result.dependency_count == dependencies.size
  claim if dependencies.size <= inline_count { result.first[..dependencies.size] == dependencies }

  var first = [block; inline_count]
  for at, input in dependencies.first_items(inline_count) { first[at] = input }
  Node { cost, first, dependency_count: u32(dependencies.size) }
}

const huge = -1

// Its lists are ranges of the graph's, so that a block needs no allocation of its own.
data Details {
  size: Length,
  // The most memory that's held at once to calculate it from the originals, if nothing is shared.
  // Only an original's is 0, and one that's too large for this is `huge`.
  peak: Int,
  // Its links are its dependencies, if they don't fit in its node, and then its inputs. They end
  // where the next block's begin.
  links_from: Size,
}

// What a block was added or last redefined with. Its dependencies and its need are worked out from
// its inputs.
pub spec data Recipe {
  size: Length,
  is_original: Bool = false,
  inputs: List<Block> = [],
  dependencies: List<Block> = [],
  need: Int,
}

pub spec fn total_size(recipes: [Recipe], blocks: [Block]) -> Int {
  blocks.sum(block => recipes.get(Int(block))?.size else 0)
}

pub spec fn are_distinct(blocks: [Block]) -> Bool {
  every i, block in blocks {
    every j in 0..i { blocks[j] != block }
  }
}

// A block's inputs are originals, or were added before it, so there are no cycles.
pub type Graph {
  pub readonly nodes: List<Node> = [],
  details: SideTable<Block, Details> = SideTable.new(),
  links: List<Block> = [],
  // The links of the blocks whose links aren't the ones that they were added with.
  changed_links: Map<Block, List<Block>> = Map(),
  reader_lists: Readers = Readers.new(),
  // The peaks that don't fit in their blocks' details.
  huge_peaks: Map<Block, i128> = Map(),
  // The most that any block has ever needed together with its dependencies.
  pub readonly largest_step: i128 = 0,
  // The largest number that divides every size that a block has had.
  pub readonly unit: Size = 0,
  total_cost: Cost = 0,
  pub readonly recipes: ProofOnly<List<Recipe>> = proof_only([]),
}
  claim @details.items.size == @nodes.size == @recipes.size
  claim @total_cost == @nodes.sum(node => node.cost)

  // The dependencies are earlier blocks, and leave out only the inputs that are originals.
  claim every i, recipe in @recipes {
    every block in recipe.dependencies { Int(block) < i and not @recipes[Int(block)].is_original }
  }

  claim every recipe in @recipes {
    every block in recipe.inputs {
      Int(block) < @recipes.size
        and (@recipes[Int(block)].is_original or recipe.dependencies.has(block))
    }
  }

  claim every recipe in @recipes {
    if recipe.is_original { recipe.inputs.is_empty() }
  }

  // A block's need counts each of those inputs once, and nothing else but the block itself.
  claim every recipe in @recipes {
    are_distinct(recipe.dependencies)
      and every block in recipe.dependencies { recipe.inputs.has(block) }
  }

  claim every recipe in @recipes {
    recipe.need == recipe.size + total_size(@recipes, recipe.dependencies)
  }

  // The real fields agree with the recipes.
  claim @reader_lists.block_count() == @recipes.size and every input: Block {
    every reader: Block {
      @reader_lists.has(input, reader)
        == (Int(reader) < @recipes.size and @recipes[Int(reader)].inputs.has(input))
    }
  }

  claim every block, _ in @changed_links { Int(block) < @recipes.size }
  claim every i, recipe in @recipes {
    @details.items[i].size == recipe.size
      and (@details.items[i].peak == 0) == recipe.is_original
      and @nodes[i].dependency_count == recipe.dependencies.size
  }

  claim every i, details in @details.items {
    details.links_from <= (@details.items.get(i + 1)?.links_from else @links.size) <= @links.size
  }

  claim every block: Block {
    if @recipes.get(Int(block)) is some(recipe) {
      from = @details[block].links_from
      to = @details.items.get(Int(block) + 1)?.links_from else @links.size
      if @changed_links.get(block) is some(links) {
        is_stored(recipe, @nodes[block], links)
      } else {
        is_stored(recipe, @nodes[block], @links[from..to])
      }
    }
  }

spec fn is_stored(recipe: Recipe, node: Node, links: [Block]) -> Bool {
  count = recipe.dependencies.size
  if count <= inline_count {
    node.first[..count] == recipe.dependencies and links == recipe.inputs
  } else {
    count <= links.size
      and links[..count] == recipe.dependencies
      and links[count..] == recipe.inputs
  }
}

// The costs of all the blocks have to add up to an Int, so that any part of them does too.
pub data CostOverflow {}

CostOverflow is Shown {
  fn text(self) -> Text {
    "the blocks' costs add up to more than an Int holds: use a larger unit"
  }
}

pub fn Graph.new() -> Graph { Graph {} }

pub spec fn Graph.is_original(self, block: Block) -> Bool {
  Int(block) < @recipes.size and @recipes[Int(block)].is_original
}

pub spec fn Graph.is_calculated(self, block: Block) -> Bool {
  Int(block) < @recipes.size and not @recipes[Int(block)].is_original
}

pub spec fn Graph.need_of(self, block: Block) -> Int { @recipes.get(Int(block))?.need else 0 }

pub spec fn Graph.reads(self, block: Block, input: Block) -> Bool {
  Int(block) < @recipes.size and @recipes[Int(block)].inputs.has(input)
}

pub spec fn Graph.may_read(self, block: Block, input: Block) -> Bool {
  input < block or @is_original(input)
}

// The sizes of the inputs that aren't originals, each counted once.
pub spec fn Graph.size_of_inputs(self, inputs: [Block]) -> Int {
  last = inputs.last() else return 0
  others = inputs[..inputs.size - 1]
  @size_of_inputs(others)
    + if @is_calculated(last) and not others.has(last) { @recipes[Int(last)].size } else { 0 }
}

// What a block's need would be, if `changed` had this size and these inputs.
pub spec fn Graph.need_if(self, changed: Block, size: Int, inputs: [Block], block: Block) -> Int {
  if block == changed { return size + @size_of_inputs(inputs) }
  @need_of(block) + if @reads(block, changed) { size - @recipes[Int(changed)].size } else { 0 }
}

// Whether it differs from an earlier graph only in that one block has this size and these inputs.
pub spec fn Graph.is_redefined(
  self,
  earlier: Graph,
  changed: Block,
  size: Int,
  inputs: [Block],
) -> Bool {
  @recipes.size == earlier.recipes.size
    and (every block: Block {
      @need_of(block) == earlier.need_if(changed, size, inputs, block)
    })
    and every i, recipe in @recipes {
      recipe.is_original == earlier.recipes[i].is_original
        and recipe.size == (if i == Int(changed) { size } else { earlier.recipes[i].size })
        and recipe.inputs == if i == Int(changed) { inputs } else { earlier.recipes[i].inputs }
    }
}

// Whether it differs from an earlier graph only in the order of dependencies.
spec fn Graph.is_reordered(self, earlier: Graph) -> Bool {
  @recipes.size == earlier.recipes.size and every i, recipe in @recipes {
    recipe == Recipe { ..earlier.recipes[i], dependencies: recipe.dependencies }
  }
}

// Whether a set has all that its blocks are calculated from, and there's room for each one's need.
pub spec fn Graph.all_fit(self, blocks: SpecSet<Block>, room: Int) -> Bool {
  every block: Block {
    if blocks.has(block) {
      @is_calculated(block)
        and @need_of(block) <= room
        and every input in @recipes[Int(block)].dependencies { blocks.has(input) }
    }
  }
}

pub inline fn Graph.size_of(self, block: Block) -> Length { @details[block].size }

// Whether a block is calculated, and not an original.
pub inline fn Graph.has_definition(self, block: Block) -> Bool {
  claim result == @is_calculated(block)

  @details[block].peak != 0
}

fn Graph.peak_of(self, block: Block) -> i128 {
  if @details[block].peak == huge { @huge_peaks[block] } else { @details[block].peak }
}

inline fn Graph.links_of(self, block: Block) -> [Block] {
  if @changed_links.get(block) is some(links) { return links }
  @links[
    @details[block].links_from..@details.items.get(Int(block) + 1)?.links_from else @links.size
  ]
}

// The inputs that can be dropped, each once, in the order that it's best to calculate them.
pub inline fn Graph.dependencies(self, block: Block) -> [Block] {
  claim result == @recipes[Int(block)].dependencies
  claim result.size == @nodes[block].dependency_count
  claim every input in result { input < block }

  count = @nodes[block].dependency_count
  if count <= inline_count { return @nodes[block].first[..count] }
  @links_of(block)[..count]
}

// The room that a block takes together with its dependencies.
pub inline fn Graph.need(self, block: Block) -> i128 {
  claim result == @need_of(block)

  @size_together(@dependencies(block)) + @size_of(block)
}

pub inline fn Graph.size_together(self, blocks: [Block]) -> i128 {
  claim result == total_size(@recipes, blocks)

  var total: i128 = 0
  for block in blocks { total += @size_of(block) }

  total
}

// The inputs as the caller gave them.
pub inline fn Graph.inputs(self, block: Block) -> [Block] {
  claim result == @recipes[Int(block)].inputs

  count = @nodes[block].dependency_count
  @links_of(block)[if count <= inline_count { 0 } else { count }..]
}

// The blocks that have this one among their inputs, each once.
pub inline fn Graph.readers(self, block: Block) -> [Block] {
  claim every reader: Block { result.has(reader) == @reads(reader, block) }

  @reader_lists.of(block)
}

pub fn Graph.add_original(edit self, size: Length) -> Block {
  claim Int(result) == old @nodes.size
  claim @recipes == old @recipes + [Recipe { size, is_original: true, need: size }]

  block = Block(@nodes.size)
  @unit = size.gcd(@unit)
  @nodes.push(Node { cost: 0, first: [block; inline_count], dependency_count: 0 })
  @details.push(Details { size, peak: 0, links_from: @links.size })
  @reader_lists.add_block([])
  @recipes = proof_only(@recipes + [Recipe { size, is_original: true, need: size }])
  block
}

pub fn Graph.add_calculated(edit self, size: Length, cost: Cost, inputs: [Block]) -> Block {
  spec droppable = (old self).droppable(inputs)
  spec need = size + total_size(old @recipes, droppable)
  require inputs.all(input => Int(input) < @nodes.size)
  claim if fails { @recipes == old @recipes }
  claim if succeeds {
    Int(result) == old @nodes.size
      and @recipes == old @recipes + [Recipe { size, inputs, dependencies: droppable, need }]
  }

  block = Block(@nodes.size)
  dependencies = @droppable(inputs)
  total_cost = @total_cost.checked_add(cost) else fail CostOverflow {}
  peak = @measure(block, size, dependencies)

  @total_cost = total_cost
  @reader_lists.add_block(inputs)
  @nodes.push(Node.new(block, cost, dependencies))
  @details.push(Details { size, peak, links_from: @links.size })
  if dependencies.size > inline_count { @links.extend(dependencies) }
  @links.extend(inputs)
  @recipes = proof_only(@recipes + [Recipe { size, inputs, dependencies, need }])
  block
}

// Takes a block's sizes into the figures for the whole graph, and returns the peak for its details.
inline fn Graph.measure(edit self, block: Block, size: Length, dependencies: [Block]) -> Int {
  claim result != 0

  var peak: i128 = 0, held: i128 = 0
  for input in dependencies {
    invariant held >= 0

    peak = max(peak, held + @peak_of(input))
    held += @size_of(input)
  }

  @largest_step = max(@largest_step, held + size)
  @unit = size.gcd(@unit)
  peak = max(peak, held + size)
  if peak > Int.max_value() { @huge_peaks[block] = peak }
  Int.of(peak) else huge
}

// What all the costs would add up to, if this were a block's. It's none if that's too much.
pub fn Graph.total_cost_with(self, block: Block, cost: Cost) -> Int? {
  (@total_cost - @nodes[block].cost).checked_add(cost)
}

// Leaves the graph as it would be if the block had been added with this definition.
pub fn Graph.redefine(edit self, block: Block, size: Length, cost: Cost, inputs: [Block]) {
  proved require @is_calculated(block) and every input in inputs { @may_read(block, input) }
  claim @is_redefined(old self, block, size, inputs)

  before = (@size_of(block), @peak_of(block))
  @rewrite(block, size, cost, inputs)
  if (size, @peak_of(block)) != before { @reorder_after(block) }
}

fn Graph.rewrite(edit self, block: Block, size: Length, cost: Cost, inputs: [Block]) {
  proved require @is_calculated(block) and every input in inputs { @may_read(block, input) }
  claim @is_redefined(old self, block, size, inputs)

  dependencies = @droppable(inputs)
  proof order_leaves_size(self, inputs, dependencies)
  spec recipe = Recipe {
    size,
    inputs,
    dependencies,
    need: size + total_size(@recipes, dependencies),
  }

  spec recipes = with_recipe(@recipes, block, recipe)
  prove every other in recipes {
    other.need == other.size + total_size(recipes, other.dependencies)
  } by {
    one_size_changes(@recipes, recipes, block, other.dependencies)
  }

  peak = @measure(block, size, dependencies)
  links = if dependencies.size > inline_count { dependencies + inputs } else { copy inputs }
  earlier_inputs = copy @inputs(block)
  total_cost = @total_cost_with(block, cost) else panic("the costs have been checked")
  if @links_of(block) != links { @changed_links[block] = links }
  @total_cost = total_cost
  @reader_lists.move(block, earlier_inputs, inputs)
  @nodes[block] = Node.new(block, cost, dependencies)
  @details[block] = Details { ..@details[block], size, peak }
  @recipes = proof_only(recipes)
}

// Replaces a block's recipe, and brings its readers' needs up to date.
spec fn with_recipe(recipes: [Recipe], block: Block, recipe: Recipe) -> [Recipe] {
  require Int(block) < recipes.size

  growth = recipe.size - recipes[Int(block)].size
  recipes
    .map(other => Recipe {
      ..other,
      need: other.need + if other.dependencies.has(block) { growth } else { 0 },
    })
    .with_item_at(Int(block), recipe)
}

// A block's size and peak set the order of its readers' dependencies, and their peaks in turn.
fn Graph.reorder_after(edit self, changed: Block) {
  claim @is_reordered(old self)

  var waiting = Heap.of(copy @readers(changed), is_earlier)
  while waiting.pop(is_earlier) is some(block) {
    invariant @is_reordered(old self) and every other in waiting.items() { @is_calculated(other) }

    if waiting.peek() == block { continue }
    proof order_leaves_size(self, @recipes[Int(block)].inputs, @recipes[Int(block)].dependencies)
    peak = @peak_of(block)
    @rewrite(block, @size_of(block), @nodes[block].cost, copy @inputs(block))
    if @peak_of(block) == peak { continue }
    for reader in @readers(block) { waiting.push(reader, is_earlier) }
  }
}

// Returns the blocks that aren't originals, each once. Those that need the most scratch space come
// first, while the least is held, as in Sethi and Ullman's allocation of registers.
pub fn Graph.droppable(self, blocks: [Block]) -> List<Block> {
  claim are_distinct(result)
  claim every block in result { @is_calculated(block) and blocks.has(block) }
  claim every block in blocks {
    if @is_calculated(block) { result.has(block) }
  }

  var found = blocks.filter(block => @has_definition(block))
  found.sort_by(block => (@size_of(block) - @peak_of(block), block))
  proof dedup_leaves_each_once(found)
  found.dedup()
  found
}

proof fn dedup_leaves_each_once(blocks: [Block]) {
  // Equal blocks are next to each other.
  require every k, block in blocks {
    every i in 0..k {
      if blocks[i] == block { blocks[k - 1] == block }
    }
  }

  claim are_distinct(blocks.deduped())

  if blocks.size > 0 { dedup_leaves_each_once(blocks[..blocks.size - 1]) }
}

// The dependencies come to the same size, whatever their order.
pub proof fn order_leaves_size(graph: Graph, inputs: [Block], dependencies: [Block]) {
  require are_distinct(dependencies)
  require every block: Block {
    dependencies.has(block) == (inputs.has(block) and graph.is_calculated(block))
  }

  decreases inputs.size
  claim total_size(graph.recipes, dependencies) == graph.size_of_inputs(inputs)

  last = inputs.last() else return
  others = inputs[..inputs.size - 1]
  if not others.has(last) and dependencies.find(last) is some(at) {
    order_leaves_size(graph, others, dependencies.without(at))
  } else {
    order_leaves_size(graph, others, dependencies)
  }
}

proof fn one_size_changes(before: [Recipe], after: [Recipe], changed: Block, blocks: [Block]) {
  require are_distinct(blocks) and Int(changed) < before.size == after.size
  require every i, recipe in after { i == Int(changed) or recipe.size == before[i].size }
  claim total_size(after, blocks) - total_size(before, blocks)
    == if blocks.has(changed) { after[Int(changed)].size - before[Int(changed)].size } else { 0 }

  if blocks.size > 0 {
    one_size_changes(before, after, changed, blocks[..blocks.size - 1])
  }
}
