// A set of call numbers that's filled from the lowest up, and kept as ranges.

data Span { first: u32, last: u32 }

pub type Spans { list: List<Span> = [] }
  claim every j in 0..@list.size {
    @list[j].first <= @list[j].last and every i in 0..j { @list[i].last < @list[j].first }
  }

pub spec fn Spans.has(self, number: u32) -> Bool {
  any span in @list { span.first <= number <= span.last }
}

pub fn Spans.new() -> Spans {
  claim every number: u32 { not result.has(number) }

  Spans {}
}

pub fn Spans.is_empty(self) -> Bool {
  claim every number: u32 {
    if result { not @has(number) }
  }

  @list.is_empty()
}

// The range mustn't start below the one that was added before it.
pub fn Spans.add(edit self, first: u32, last: u32) {
  require first <= last
  require if @list.last() is some(top) { top.first <= first }
  claim every number: u32 {
    @has(number) == (first <= number <= last or (old self).has(number))
  }

  if edit @list.last() is some(top) and first <= Int(top.last) + 1 {
    top.last = max(top.last, last)
  } else {
    @list.push(Span { first, last })
  }
}

pub fn Spans.has_any(self, first: u32, last: u32) -> Bool {
  claim every number: u32 {
    if first <= number <= last and @has(number) { result }
  }

  claim if result and first <= last {
    any number: u32 { first <= number <= last and @has(number) }
  }

  span = @list.get(@list.partition_point(each => each.last < first)) else return false
  prove @has(max(first, span.first))
  span.first <= last
}

pub Spans is Shown {
  fn text(self) -> Text {
    @list
      .map(span => if span.first == span.last {
        "{span.first}"
      } else {
        "{span.first}-{span.last}"
      })
      .join(" ")
  }
}
