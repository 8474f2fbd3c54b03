import sim
import system { FakeDisk }
import tasks
import ./samples { outcome, week_with }

with Fs, Disk, FileInfo, FileControl = FakeDisk.new()

fn saved_scores() -> List<Int> { load("save").kept.map(kept => kept.score) }

test "with no file it's Monday of week 1, and nothing is written" {
  expect load("save") == Week.first() and Fs.files.is_empty()
}

test "a week reads back as it was stored" {
  week = week_with(List.filled(each(0..=5), 700), week_with([100; 5]).next())
  store("save", week)
  expect load("save") == week and Fs.files.keys() == ["save"]
}

// The game wrote this before cones could be brought. Players have such files, so never remake it.
const earlier_save: [u8] = embed "two_days.save"

test "a save from an earlier version opens on the same day, with the same kept tries" {
  Fs.files["save"] = copy earlier_save
  expect load("save") == week_with([1200, 1700])
  expect load("save").day_to_pass() == some(:wednesday)
}

test "the largest week is far smaller than the largest file that's read" {
  var week = Week.first()
  for day in [0, 1, 2, 3, 4] {
    _ = week.keep(week.day_to_pass() else panic("a day is left"), outcome(9, 9999, u64(day)))
  }

  expect encode(week).size < 20_000
}

test "a save that's cut short, run on or changed in any byte isn't whole" {
  contents = encode(week_with([100]))
  for size in 0..contents.size { expect decode(contents[..size]) is none }
  expect decode(contents + [0]) is none
  for at in 0..contents.size {
    var damaged = copy contents
    damaged[at] ^= 1
    expect decode(damaged) is none
  }
}

test "a file that isn't a save is neither loaded nor written over" (contents: List<u8>) {
  Fs.files["save"] = contents
  expect load("save") fails :not_a_save
  expect store("save", week_with([100])) fails :not_a_save
  expect Fs.files["save"] == contents
}

test "a file that can't be read isn't taken for a missing one" {
  store("save", week_with([100]))
  Fs.denied = ["save"]
  expect load("save") fails :file_error(io.Error { reason: :denied, .. })
}

test "a game that's behind the save takes nothing from it" {
  store("save", week_with([100, 500, 100]))
  store("save", week_with([300, 200]))
  expect saved_scores() == [300, 500, 100]

  var tied = Week.first()
  _ = tied.keep(:monday, outcome(9, 300))
  store("save", tied)
  expect load("save") == week_with([300, 500, 100])
}

test "a game that's still in last week adds only to the best total" {
  store("save", week_with([50], week_with([100; 5]).next()))
  store("save", week_with([200; 5]))
  expect load("save").number == 2 and saved_scores() == [50] and load("save").best_total() == 1000
}

test "a new week remembers a total that another game had raised" {
  store("save", week_with([200; 5]))
  store("save", week_with([100; 5]).next())
  expect load("save").number == 2 and load("save").best_total() == 1000
}

test "games that save at the same time all keep their best days" {
  weeks = [week_with([300, 100]), week_with([100, 300]), week_with([100, 100, 300])]
  _ = tasks.map(weeks, week => store("save", week))
  expect saved_scores() == [300, 300, 300]
}

test "a power cut at any point of a save leaves the old week or the new" {
  (before, after) = (week_with([100]), week_with([200, 100]))
  store("save", before)
  Disk.power_loss_after = each(0..12)
  var is_saved = true
  store("save", after) catch _ { is_saved = false }
  Disk.restart(each(0..10))
  expect load("save") == after or (load("save") == before and not is_saved)
}

// Remembers, through a crash, the furthest week that was reported as saved.
port Progress {
  note_saved(index: Int)
}

shared type FakeProgress { furthest: Int = 0 }

FakeProgress is Progress {
  fn note_saved(edit self, index: Int) { @furthest = max(@furthest, index) }
}

test "whenever the game is killed or the disk fails, no saved day is lost or lowered"
    with Progress = FakeProgress {} {
  weeks = [week_with([100]), week_with([200]), week_with([200, 100]), week_with([200, 300])]
  store("save", weeks[0])
  simulate(() => sim.with_crashes(() => {
    for index in 1..weeks.size {
      store("save", weeks[index]) catch _ { continue }
      Progress.note_saved(index)
    }
  }))

  expect weeks[Progress.furthest..].has(load("save"))
}
