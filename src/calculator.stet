// Calculates the cells that are asked for, and those that they need, and remembers the results.
// When a cell changes, only what depends on it is forgotten.
import ./edits { CellId }
import ./evaluation { Fault, Operand, Tally, Value }
import ./instructions { Instruction }
import ./real { Real }
import ./scene { Reading, Scene, Strip }

// A long range is read by blocks, each made of this many smaller ones. Ranges that overlap share
// them, so running totals don't take quadratic time.
const block_width = 8

// A chain of formulas can be longer than the stack has room for, so it's followed in stages.
const max_depth_at_once = 32

type Subject = cell(CellId) | block(Strip)

// A reading, as the indexes of its nodes.
data Source { parts: List<Size>, is_single: Bool, spill: CellId? }

type Plan =
  | typed(Value)
  | formula(CellId, Frozen<List<Instruction>>, List<Source>)
  | block(parts: List<Size>)

type Node {
  subject: Subject,
  plan: Frozen<Plan>? = none,
  result: Operand? = none,
  is_open: Bool = false,
  readers: List<Size> = [],  // every node that has ever had this one in its plan
}

// Work has to go on from the last node that's open.
type Restart {}

pub type Calculator<S: Scene> {
  scene: S,
  nodes: List<Node> = [],
  indexes: Map<Subject, Size> = Map(),
  links: Set<(Size, Size)> = Set(),  // each node with each of its readers
  open: List<Size> = [],  // the nodes that have been begun, each of which needs the next
  compiled: Map<Text, Frozen<List<Instruction>>> = Map(),  // by shape
}

pub fn Calculator.new<S: Scene>(take scene: S) -> Calculator<S> { Calculator { scene } }

pub fn Calculator.value(edit self, cell: CellId) -> Value {
  node = @node_for(:cell(cell))
  loop {
    if @nodes[node].result is some(:cell(value)) { return value }
    if @open.is_empty() { @begin(node) }
    @finish(@open[@open.size - 1], 0) catch Restart {} {}
  }
}

// `apply` may only change what that cell holds or reads.
pub fn Calculator.change(edit self, cell: CellId, apply: fn(edit S)) {
  apply(edit @scene)
  changed = @indexes.get(:cell(cell)) else return
  @nodes[changed].plan = none

  // A node that has no result wasn't needed for any that there is.
  var stale: List<Size> = [changed]
  while stale.pop() is some(node) {
    if @nodes[node].result.take() is not none { stale.extend(@nodes[node].readers) }
  }
}

fn Calculator.node_for(edit self, subject: Subject) -> Size {
  node = @indexes.get_or_insert(subject, @nodes.size)
  if node == @nodes.size { @nodes.push(Node { subject }) }
  node
}

fn Calculator.begin(edit self, node: Size) {
  @nodes[node].is_open = true
  @open.push(node)
}

// Ends the last node that's open.
fn Calculator.end_with(edit self, take result: Operand) {
  edit node = @nodes[@open.pop() else panic("one is open")]
  node.is_open = false
  node.result = result
}

// Makes sure that a node has its result.
fn Calculator.settle(edit self, node: Size, depth: Int) {
  if @nodes[node].result is not none { return }
  if @nodes[node].is_open {
    @close_circle(node)
    fail Restart {}
  }

  @begin(node)
  if depth == max_depth_at_once { fail Restart {} }
  @finish(node, depth + 1)
}

// Ends the open nodes from `first` on. Each cell names itself, and a block names one of them.
fn Calculator.close_circle(edit self, first: Size) {
  start = @open.find_last_where(node => node == first) else panic("it's open")
  cells =
    @open[start..].filter_map(node => if @nodes[node].subject is :cell(cell) { cell } else { none })
  while @open.size > start {
    @end_with(match @nodes[@open[@open.size - 1]].subject {
      :cell(cell) => :cell(:fault(Fault { cell, cause: :circle }))
      :block(_) => {
        var tally = Tally()
        tally.add(:fault(Fault { cell: cells[0], cause: :circle }))
        :range(tally)
      }
    })
  }
}

fn Calculator.finish(edit self, node: Size, depth: Int) {
  if @nodes[node].plan is none { @make_plan(node) }
  plan = copy @nodes[node].plan else panic("it has just been made")
  @end_with(match plan {
    :typed(value) => :cell(value)
    :formula(cell, code, sources) =>
      :cell(evaluation.evaluate(cell, code, nth => @read(sources[nth], depth)))
    :block(parts) => :range(@tally(parts, depth))
  })
}

fn Calculator.read(edit self, source: Source, depth: Int) -> Operand {
  if source.spill is some(cell) { return :cell(:fault(Fault { cell, cause: :spill })) }
  if not source.is_single { return :range(@tally(source.parts, depth)) }
  for part in source.parts { @settle(part, depth) }
  match source.parts.filter(part => @nodes[part].result is not some(:cell(:blank))) {
    [] => :cell(:blank)
    [only] => @nodes[only].result else panic("it's settled")
    else => :both(@tally(source.parts, depth))
  }
}

fn Calculator.tally(edit self, parts: [Size], depth: Int) -> Tally {
  for part in parts { @settle(part, depth) }
  var tally = Tally()
  for part in parts {
    match @nodes[part].result else panic("it's settled") {
      :value(value) | :cell(value) => tally.add(value)
      :range(block) | :both(block) => tally.merge(block)
    }
  }

  tally
}

fn Calculator.make_plan(edit self, node: Size) {
  plan = match copy @nodes[node].subject {
    :cell(cell) => @plan_for_cell(cell)
    :block(strip) => :block(@parts_of(strip, (strip.end - strip.start) / block_width))
  }

  parts: List<Size> = match plan {
    :typed(_) => []
    :formula(_, _, sources) => sources.flat_map(source => source.parts)
    :block(own) => own
  }

  for part in parts {
    if @links.add((part, node)) { @nodes[part].readers.push(node) }
  }

  @nodes[node].plan = Frozen.of(plan)
}

fn Calculator.plan_for_cell(edit self, cell: CellId) -> Plan {
  code = match (@scene.content(cell) else return :typed(:blank)).content {
    :text(text) => return :typed(:text(text))
    :number(canonical) => return :typed(Value.number(Real.parse(canonical)) catch error {
      :fault(Fault { cell, cause: :math(error) })
    })
    :formula(formula) => copy @compiled.get_or_insert_by(
      formula.shape,
      () => Frozen.of(instructions.compile(formula.shape)),
    )
  }

  :formula(cell, code, @scene.readings(cell).map(reading => @source_for(reading)))
}

fn Calculator.source_for(edit self, reading: Reading) -> Source {
  parts = reading.strips.flat_map(strip => @parts_of(strip, strip.end - strip.start))
  Source { parts, is_single: reading.is_single, spill: reading.spill }
}

// Covers a strip with cells, and with blocks that each start at a multiple of their size.
fn Calculator.parts_of(edit self, strip: Strip, max_size: Int) -> List<Size> {
  var parts = List<Size>(), start = strip.start
  while start < strip.end {
    var size = 1
    while start % (size * block_width) == 0
        and size * block_width <= min(strip.end - start, max_size) {
      size *= block_width
    }

    parts.push(
      @node_for(
        if size == 1 {
          :cell(@scene.cell_in(strip, start))
        } else {
          :block(Strip { ..strip, start, end: start + size })
        }
      )
    )

    start += size
  }

  parts
}
