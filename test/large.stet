// Finds and replaces in large documents, checks the answers, and prints how long the calls took.

import findbar { Count, Edit, FindBar, Position, Span }

const english = "It was the best of times, it was the worst of times, it was the age of wisdom. "
const russian = "Все счастливые семьи похожи друг на друга, каждая несчастлива по-своему. "
const quoted = "“It’s late,” she said, and it's dark in Hawaiʻi, but ‘its’ end isn’t near. "

data WrongAnswer { job: Text }

type Timer { calls: Int = 0, total: Duration = 0s, longest: Duration = 0s }

fn Timer.time<E>(edit self, call: fn() fails E) {
  start = Clock.monotonic()
  call()
  taken = Clock.monotonic() - start
  @calls += 1
  @total += taken
  @longest = max(@longest, taken)
}

fn Timer.report(self, job: Str) {
  Console.print("{job}: {@calls} calls in {@total}, and the longest took {@longest}")
}

fn find(job: Str, take blocks: List<Text>, query: Str, expected: Int, whole_words: Bool = false) {
  middle = Position(blocks.size / 2, 0)
  var bar = FindBar(blocks, middle), timer = Timer {}
  bar.set_whole_words(whole_words)
  timer.time(() => bar.set_query(query))
  while bar.is_busy() { timer.time(() => bar.resume()) }
  if bar.count() != Count.final(expected) { fail WrongAnswer { job } }
  timer.report(job)
}

fn replace_all(job: Str, take blocks: List<Text>, expected: Int, whole_words: Bool = false) {
  middle = Position(blocks.size / 2, 0)
  var bar = FindBar(blocks, middle), timer = Timer {}
  bar.set_whole_words(whole_words)
  bar.set_query("wisdom")
  while bar.current() is not none or bar.is_busy() {
    timer.time(() => if bar.replace("wisdom and wisdom") is none { bar.resume() })
  }

  is_right = bar.pass_status()?.replaced == expected and bar.count() == Count.final(2 * expected)
  if not is_right { fail WrongAnswer { job } }
  timer.report(job)
}

fn hold_next(job: Str, take blocks: List<Text>, steps: Int, is_typing: Bool = false) {
  middle = blocks.size / 2
  blocks[middle] = "zebra "
  var bar = FindBar(blocks), counting = 1, timer = Timer {}
  bar.set_query("zebra")
  while bar.is_busy() {
    bar.resume()
    counting += 1
  }

  expected = bar.current()
  for _ in 0..steps { bar.next() }
  typed = Edit(Span.in_block(middle, 6, 6), ".")
  while bar.current() is none {
    timer.time(() => if is_typing { bar.apply(typed) } else { bar.resume() })
  }

  if bar.current() != expected or timer.calls > 3 * counting { fail WrongAnswer { job } }
  timer.report(job)
}

fn resend(job: Str, take blocks: List<Text>, expected: Int) {
  last = blocks.size - 1
  var change = Edit { span: Span(Position(0, 0), Position(last, blocks[last].size)), blocks }
  change.blocks[last / 2].insert(0, "wisdom ")
  var bar = FindBar(blocks), timer = Timer {}
  bar.set_query("wisdom")
  while bar.is_busy() { bar.resume() }
  timer.time(() => bar.apply(change))
  if bar.count() != Count.final(expected) { fail WrongAnswer { job } }
  timer.report(job)
}

fn lines(count: Size, line: Str) -> List<Text> { List<Text>.filled(count, line) }

fn main() {
  find("80 MB, a common letter", lines(1_000_000, english), "T", 10_000_000)
  find("80 MB, a word", lines(1_000_000, english), "wisdom", 1_000_000)
  find("80 MB, no match", lines(1_000_000, english), "foolishness", 0)
  find("80 MB in one block", [english.repeat(1_000_000)], "wisdom", 1_000_000)
  find("27 MB of Russian", lines(200_000, russian), "ДРУГ", 400_000)
  find("a million empty blocks", lines(1_000_000, ""), "a", 0)
  find("a near miss at every byte", ["a".repeat(100_000)], "a".repeat(200) + "b", 0)
  replace_all("200,000 replacements", lines(200_000, english), 200_000)
  replace_all("20,000 replacements in one block", [english.repeat(20_000)], 20_000)
  hold_next("8 MB, after 1,000 steps around one match", lines(100_000, english), 1000)
  hold_next(
    "80 MB, typing near it after 1,000 steps",
    lines(1_000_000, english),
    1000,
    is_typing: true,
  )
  resend("80 MB sent again with one more word", lines(1_000_000, english), 1_000_001)

  find("80 MB, a whole word", lines(1_000_000, english), "it", 3_000_000, whole_words: true)
  find(
    "27 MB of Russian, a whole word",
    lines(200_000, russian),
    "ДРУГ",
    200_000,
    whole_words: true,
  )
  find("one word of 10 MB", ["я".repeat(5_000_000) + " я"], "я", 1, whole_words: true)
  replace_all("200,000 whole words replaced", lines(200_000, english), 200_000, whole_words: true)

  find("88 MB, a word with either apostrophe", lines(1_000_000, quoted), "it's", 2_000_000)
  find("88 MB, every single quote", lines(1_000_000, quoted), "’", 6_000_000)
  find("88 MB, a whole word with a quote", lines(1_000_000, quoted), "i'i", 0, whole_words: true)
  find("a near miss at every quote", ["’".repeat(100_000)], "'".repeat(200) + "\"", 0)
}
