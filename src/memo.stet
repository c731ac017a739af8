// Remembers the answers to recent questions, and forgets them all when they get too heavy.

// A weight is about the number of rules and conditions, so this is a few tens of megabytes.
const max_weight = 250_000

pub type Memo<K: Key, V> { pub readonly answers: Map<K, V> = Map(), weight: Int = 0 }

pub fn Memo.new<K: Key, V>() -> Memo<K, V> { Memo {} }

pub fn Memo.put(edit self, take question: K, take answer: V, weight: Int) {
  if @weight + weight > max_weight {
    @answers.clear()
    @weight = 0
  }

  _ = @answers.put(question, answer)
  @weight += weight
}
