// Remembers costly answers, for a recursion that may ask the same question many times over.
//
// All is forgotten once the outermost question ends. So an answer never depends on what was asked
// before it, even where the recursion has a limit.

// `cost` is how many questions it took, counting its own.
data Answer<V> { value: V, cost: Int }

// Cheaper answers are worked out again, so most uses never store or hash anything.
const least_cost = 16

pub type Memo<K: Key, V> {
  capacity: Size,
  answers: Map<K, Answer<V>> = Map(),
  asked: Int = 0,
  open: Int = 0,
}

pub fn Memo.new<K: Key, V>(capacity: Size = 1 << 16) -> Memo<K, V> { Memo { capacity } }

pub fn Memo.is_empty(self) -> Bool { @answers.is_empty() }

pub fn Memo.get(self, question: K) -> read V? { (try @answers.get(question)).value }

// Begins a question, and returns a mark for `add`. It has to be ended even if it fails.
pub fn Memo.begin(edit self) -> Int {
  @open += 1
  @asked += 1
  @asked - 1
}

pub fn Memo.is_costly(self, mark: Int) -> Bool { @asked - mark >= least_cost }

// When it's full, the cheaper half of the answers make way.
pub fn Memo.add(edit self, mark: Int, take question: K, take value: V) {
  _ = @answers.put(question, Answer { value, cost: @asked - mark })
  if @answers.size > @capacity {
    median = @answers.map((_, answer) => answer.cost).sorted()[@answers.size / 2]
    @answers.retain((_, answer) => answer.cost > median)
  }
}

pub fn Memo.end(edit self) {
  @open -= 1
  if @open == 0 and not @is_empty() { @answers = Map() }
}

fn fibonacci(edit memo: Memo<Int, Int>, n: Int) -> Int {
  if memo.get(n) is some(known) { return known }
  mark = memo.begin()
  value = if n < 2 { n } else { fibonacci(edit memo, n - 1) + fibonacci(edit memo, n - 2) }
  if memo.is_costly(mark) { memo.add(mark, n, value) }
  memo.end()
  value
}

test "answers are shared, within the capacity, until the outermost question ends" {
  capacity = each(8, 1000)
  var memo = Memo<Int, Int>(capacity)
  _ = memo.begin()
  expect fibonacci(edit memo, 80) == 23_416_728_348_467_685
  expect 1 <= memo.answers.size <= capacity
  memo.end()
  expect memo.is_empty()
}
