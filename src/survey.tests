// What merges cost. scenes/aliases.tests has what they answer.
import net
import runtime
import tasks

// How a path came by its names.
type Growth = aliases | merged_in | merged_onward | merged_in_pairs
type NameCount = Int where 0 <= it <= 256
type History { has_long_name: Bool, growth: Growth, count: NameCount }

fn Survey.report_on(edit self, path: PathName) { @record(Report { path, spot: 340, height: 26 }) }

// Adds a path with one spot and `history.count` aliases, and returns its first name.
fn Survey.add_path(edit self, letter: Str, history: History) -> PathName {
  names = List.filled_by(history.count + 1, n => {
    PathName(if n == 0 and history.has_long_name { letter.repeat(64) } else { "{letter}{n}" })
  })

  for n, name in names {
    if n == 0 or history.growth is not :aliases { @report_on(name) }
  }

  for n in reverse 1..names.size {
    into = match history.growth {
      :aliases | :merged_in => 0
      :merged_onward => n - 1
      :merged_in_pairs => n & (n - 1)  // Paths only meet others with as many names.
    }

    @add_alias(Alias { name: names[n], path: names[into] })
  }

  names[0]
}

fn read_meter(metric: net.Metric) -> Int { runtime.read(metric) else panic("no {metric.name}") }

// A test's steps stand in for time, since they're the same on every machine.
fn count_steps(work: fn()) -> Int {
  start = read_meter(:test_steps)
  work()
  read_meter(:test_steps) - start
}

// A survey in which `merge` is about to join two small paths, while a third stands by.
type Scene { survey: Survey, merge: Alias }

fn Scene.new(histories: [History]) -> Scene {
  var survey = Survey.new()
  for n in 0..16 { survey.report_on("other-{n}") }  // A tiny Map would be unusually quick.
  name = survey.add_path("a", histories[0])
  path = survey.add_path("b", histories[1])
  _ = survey.add_path("c", histories[2])
  Scene { survey, merge: Alias { name, path } }
}

fn without_aliases(histories: [History]) -> List<History> {
  histories.map(history => History { ..history, count: 0 })
}

fn Scene.run_merge(edit self) { expect @survey.add_alias(@merge) succeeds }

fn Scene.ask(self, path: PathName) {
  expect @survey.answer(:tallest(path, units.everywhere)) == :tallest(26)
}

// How many more bytes the survey holds after the merge.
fn measure_room(histories: [History]) -> Int {
  tasks.isolated(limits: tasks.Limits { memory: 64 << 20 }, () => {
    var scene = Scene(histories)
    before = read_meter(:memory_left)
    scene.run_merge()
    after = read_meter(:memory_left)
    scene.ask(scene.merge.name)  // Otherwise the survey would be freed before it's measured.
    before - after
  })
}

test "a merge needs no more room, whatever names the paths have" (histories: [History; 3]) {
  expect measure_room(histories) <= measure_room(without_aliases(histories))
}

test "a merge takes about as long, whatever names the paths have" (histories: [History; 3]) {
  var scene = Scene(histories), plain = Scene(without_aliases(histories))
  expect count_steps(() => scene.run_merge()) <= 2 * count_steps(() => plain.run_merge())
}

test "a name that came by merges is about as fast as a plain alias" (histories: [History; 3]) {
  var scene = Scene(histories)
  var plain = Scene(histories.map(history => History { ..history, growth: :aliases }))
  scene.run_merge()
  plain.run_merge()
  for i, letter in ["a", "b", "c"] {
    for n in 1..=histories[i].count {
      name: PathName = "{letter}{n}"
      expect count_steps(() => scene.ask(name)) <= 2 * count_steps(() => plain.ask(name))
      expect count_steps(() => scene.survey.report_on(name))
        <= 2 * count_steps(() => plain.survey.report_on(name))
    }
  }
}
