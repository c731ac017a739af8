import random
import ./calls { Verdict }
import ./rules { Policy }
import ./testing/fixtures { parse_policy }
import ./testing/generators { random_policy, random_revisions }
import ./testing/models { plain_loosens, plain_verdict }
import ./testing/small_world { small_world_calls }

fn Kernel.load_text(edit self, policy: Str) -> FilterId { @load(Filter(parse_policy(policy), [])) }

fn Kernel.attach_text(edit self, pid: Pid, policy: Str) {
  filter = @load_text(policy)
  @attach(pid, filter)
}

const mildest_first: List<Verdict> = [:allow, :log, :errno(5), :trap, :kill]

test "the stricter of two verdicts wins, in either order" {
  a = each(0..5)
  b = each(0..5)
  var kernel = Kernel()
  pid = kernel.start()
  kernel.attach_text(pid, "default {mildest_first[a]}")
  kernel.attach_text(pid, "default {mildest_first[b]}")
  expect kernel.call(pid, Call { number: 1 }).verdict == mildest_first[max(a, b)]
  expect kernel.is_running(pid) == (max(a, b) < 4)
}

test "a child can't allow what its parent refuses, or change the errno" {
  var kernel = Kernel()
  parent = kernel.start()
  kernel.attach_text(parent, "errno 1 7\ndefault allow")
  child = kernel.fork(parent)
  kernel.exit(parent)
  kernel.attach_text(child, each("default allow", "default errno 2"))
  expect kernel.call(child, Call { number: 7 }).verdict == :errno(1)
}

test "a filter that's attached after a fork stays with that process" {
  var kernel = Kernel()
  parent = kernel.start()
  child = kernel.fork(parent)
  (strict, free) = each((parent, child), (child, parent))
  kernel.attach_text(strict, "default trap")
  expect kernel.call(strict, Call { number: 7 }).verdict == :trap
  expect kernel.call(free, Call { number: 7 }).verdict == :allow
}

test "comparisons add up over the filters whose bitmaps lack the call" {
  var kernel = Kernel()
  pid = kernel.start()
  for policy in ["log 7\ndefault allow", "log 8\ndefault allow", "trap 7\ndefault allow"] {
    kernel.attach_text(pid, policy)
  }

  expect kernel.call(pid, Call { number: 6 }).comparisons == 0
  expect kernel.call(pid, Call { number: 7 }).comparisons == 2
  expect kernel.call(pid, Call { number: 8 }).comparisons == 1
}

test "an inherited filter can be replaced only by one that's as strict, even on a single call" {
  a = each(0..5)
  b = each(0..5)
  var kernel = Kernel()
  rare = "4294967295 if arg5 == 0xffffffffffffffff"
  outgoing = kernel.load_text("{mildest_first[a]} {rare}\ndefault log")
  incoming = kernel.load_text("{mildest_first[b]} {rare}\ndefault trap")
  parent = kernel.start()
  kernel.attach(parent, outgoing)
  child = kernel.fork(parent)

  before = copy kernel.processes
  expect kernel.replace(child, outgoing, incoming) == if b < a { :looser } else { none }
  expect (kernel.processes == before) == (b < a)

  call = Call { number: u32.max_value(), args: [u64.max_value(); 6] }
  expect kernel.call(child, call).verdict == mildest_first[max(a, b)]
  expect kernel.call(parent, call).verdict == mildest_first[a]
}

test "a replacement takes its place in the order, and the bitmap doesn't skip it" {
  var kernel = Kernel()
  pid = kernel.start()
  outgoing = kernel.load_text("errno 1 7\ndefault allow")
  kernel.attach(pid, outgoing)
  kernel.attach_text(pid, "errno 2 7 8\ndefault allow")
  incoming = kernel.load_text("errno 3 7-9\ndefault allow")
  expect kernel.replace(pid, outgoing, incoming) is none
  expect kernel.call(pid, Call { number: each(7, 8, 9) }).verdict == :errno(3)
}

test "lacking the old filter is the first objection, and having the new one is the second" {
  var kernel = Kernel()
  pid = kernel.start()
  (absent, strict, open) = (
    kernel.load_text("default kill"),
    kernel.load_text("default trap"),
    kernel.load_text("default allow"),
  )
  kernel.attach(pid, strict)
  kernel.attach(pid, open)
  expect kernel.replace(pid, absent, each(absent, open)) == :lacks_old
  expect kernel.replace(pid, strict, each(strict, open)) == :has_new
  expect kernel.processes[pid].filters == [strict, open]
}

test "a family of processes agrees with a model that keeps lists of policies" (seed: u64) {
  var rng = random.new(seed), kernel = Kernel(), living = List<(Pid, List<Policy>)>()
  calls = small_world_calls()
  policies = List.filled_by(4, _ => random_policy(edit rng))
  filters = policies.map(policy => kernel.load(Filter(policy, [], has_bitmap: rng.chance(0.8))))
  for _ in 0..300 {
    if living.is_empty() or rng.chance(0.02) { living.push((kernel.start(), [])) }
    at = rng.below(living.size)
    (pid, attached) = copy living[at]
    match rng.below(12) {
      0 | 1 => living.push((kernel.fork(pid), attached))
      2 | 3 => {
        which = rng.below(4)
        kernel.attach(pid, filters[which])
        living[at].1.push(policies[which])
      }
      4 => {
        kernel.exit(pid)
        _ = living.remove(at)
      }
      else => {
        call = calls[rng.below(calls.size)]
        expected = plain_verdict(attached, call)
        expect kernel.call(pid, call).verdict == expected
        if expected is :kill { _ = living.remove(at) }
      }
    }

    expect kernel.processes.count(process => process.state is :running) == living.size
  }
}

test "replacements change only their own process, and never make a verdict milder" (seed: u64) {
  var rng = random.new(seed), kernel = Kernel()
  calls = small_world_calls()
  policies = random_revisions(edit rng, 6)
  filters = policies.map(policy => kernel.load(Filter(policy, [], has_bitmap: rng.chance(0.8))))
  var family: List<(Pid, List<Int>)> = [(kernel.start(), rng.sample([0, 1, 2], rng.between(1, 2)))]
  for which in family[0].1 { kernel.attach(family[0].0, filters[which]) }
  original = family[0].1.map(which => policies[which])

  for _ in 0..20 {
    at = rng.below(family.size)
    (pid, had) = copy family[at]
    if rng.chance(0.5) { family.push((kernel.fork(pid), had)) }
    place = rng.below(had.size)
    now = rng.below(policies.size)
    is_refused = had.has(now) or plain_loosens(policies[had[place]], policies[now])
    expect (kernel.replace(pid, filters[had[place]], filters[now]) is not none) == is_refused
    if not is_refused { family[at].1[place] = now }
  }

  for (pid, attached) in family {
    has = attached.map(which => policies[which])
    for call in calls {
      verdict = kernel.decide(pid, call).verdict
      expect verdict == plain_verdict(has, call)
      expect verdict.strictness() >= plain_verdict(original, call).strictness()
    }
  }
}
