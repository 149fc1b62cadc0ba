// Dotted paths, such as `chunks[2].body.width`.
import scan
import ./description { Description }
import ./expressions { Name }
import ./layout { Layout, Place, Site }
import ./numbers
import ./parser { name_bytes }
import ./problem { Problem }

pub type Step = member(Name) | item(Size)

// A step that's repeated is kept once, and written as in `next*1000`. Otherwise the paths of a
// linked list would take the square of its length.
data Run { step: Step, times: Size }

const shortest_written_run = 4

pub type FieldPath { runs: List<Run> = [] }

pub fn FieldPath.new() -> FieldPath { FieldPath {} }

pub fn FieldPath.push(edit self, step: Step, times: Size = 1) {
  if step is :member(_) and edit @runs.last() is some(run) and run.step == step {
    run.times += times
  } else {
    @runs.push(Run { step, times })
  }
}

pub fn FieldPath.pop(edit self) {
  edit run = @runs[@runs.size - 1]
  if run.times > 1 { run.times -= 1 } else { _ = @runs.pop() }
}

pub fn FieldPath.last(self) -> Step? { @runs.last()?.step }

// Whether this is the other path, or one below it.
pub fn FieldPath.starts_with(self, other: FieldPath) -> Bool {
  last = other.runs.last() else return true
  index = other.runs.size - 1
  run = @runs.get(index) else return false
  run.step == last.step and run.times >= last.times and @runs[..index] == other.runs[..index]
}

pub fn FieldPath.append(edit self, rest: FieldPath) {
  for run in rest.runs { @push(run.step, run.times) }
}

pub fn FieldPath.write(self, edit out: Text, description: Description) {
  for index, run in @runs {
    match run.step {
      :item(position) => out.add("[{position}]")
      :member(name) => {
        is_long = run.times >= shortest_written_run
        for turn in 0..if is_long { 1 } else { run.times } {
          if index > 0 or turn > 0 { out.push('.') }
          out.add(description.name_text(name))
        }

        if is_long { out.add("*{run.times}") }
      }
    }
  }
}

pub fn FieldPath.text(self, description: Description) -> Text {
  var text = ""
  @write(edit text, description)
  text
}

pub type BadPath = malformed | unknown_name(Text)

// An index may also follow a dot, as in `chunks.2.size`, which needs no quotes in a shell.
pub fn parse(text: Str, description: Description) -> FieldPath {
  var input = scan.new(text), path = FieldPath()
  loop {
    word = input.eat_while(name_bytes)
    if word.is_empty() { fail BadPath.malformed }
    if word[0].is_digit() {
      path.push(:item(whole_number(word)))
    } else {
      name = description.names.find(word) else fail BadPath.unknown_name(word)
      times = if input.eat("*") { whole_number(input.eat_while(name_bytes)) } else { 1 }
      if times == 0 or times > max_times { fail BadPath.malformed }
      path.push(:member(Name(name)), times)
    }

    while input.eat("[") {
      path.push(:item(whole_number(input.eat_while(name_bytes))))
      if not input.eat("]") { fail BadPath.malformed }
    }

    if input.is_at_end() { return path }
    if not input.eat(".") { fail BadPath.malformed }
  }
}

// No list that fits in memory is longer, and the runs in one argument can't add up to overflow.
const max_times = 1 << 36

fn whole_number(word: Str) -> Size {
  number = numbers.parse(word) else fail BadPath.malformed
  Size.of(number) else fail BadPath.malformed
}

// A problem, and the path of the field that has it.
pub data Damage { path: Text, problem: Problem }

pub fn Damage.message(self) -> Text { "{@path}: {@problem.message()}" }

// Follows the path from the top of the file.
pub fn FieldPath.find(self, edit layout: Layout) -> Place {
  @follow(edit layout, (_, _) => {})
}

// Like `find`, but also passes on each member's site, and how many steps that took.
pub fn FieldPath.follow(self, edit layout: Layout, reach: fn(Int, Site)) -> Place {
  var place = layout.whole_file(), followed = FieldPath(), steps = 0
  for run in @runs {
    for _ in 0..run.times {
      followed.push(run.step)
      steps += 1
      place = match run.step {
        :member(name) => layout.follow_member(place, name, site => reach(steps, site))
        :item(index) => layout.item(place, index)
      } catch Problem(problem) {
        fail Damage { path: followed.text(layout.description), problem }
      }
    }
  }

  place
}

test "a path is written in one way, however it was typed" {
  description = parser.parse("a: u8 next: u8")
  expect parse("a.2[0x10].next", description).text(description) == "a[2][16].next"
  expect parse("a[1][1][1][1].next*3", description).text(description)
    == "a[1][1][1][1].next.next.next"
  expect parse("next.next*3.a", description).text(description) == "next*4.a"
  expect parse("a.b", description) fails :unknown_name("b")
  expect parse(
    each("", "a.", ".a", "a[", "a[-1]", "a[1]a", "a*0", "a.1x", "a b"),
    description,
  ) fails :malformed
}

test "a path starts with itself, and with those above it" {
  description = parser.parse("a: u8 b: u8")
  path = parse("a.a[1].b", description)
  expect path.starts_with(FieldPath())
  expect path.starts_with(parse(each("a", "a.a", "a.a[1]", "a.a[1].b"), description))
  expect not path.starts_with(parse(each("b", "a*3", "a[1]", "a.a[2]", "a.a[1].b.b"), description))
}
