import ./samples { job_with_unsaved_day, outcome, week_with }

test "the job starts on the first day that hasn't been passed, or on the show" {
  (passed, day) = each((0, Day.monday), (1, :tuesday), (4, :friday), (5, :monday))
  job = Job.new(week_with(List.filled(passed, 100)))
  expect job.day == day and job.is_at_show == (passed == 5)
}

test "each day has to be passed, and then the show leads to the next week" {
  var job = Job.new(Week.first())
  for street in 1..=5 {
    expect job.street() == u64(street) and not job.is_at_show
    job.end_try(outcome(3, 5000))
    job.leaf(1)
    expect not job.can_go_on() and job.street() == u64(street)
    job.end_try(outcome(7, 100))
    job.end_try(outcome(0, 0))
    expect job.can_go_on()
    job.go_on()
  }

  expect job.is_at_show and job.day is :monday and job.week.total() == 500
  job.go_on()
  expect not job.is_at_show and job.street() == 6 and not job.can_go_on()
}

test "leafing through the show stops at its ends" {
  var job = Job.new(week_with([100; 5])), days = List<Int>()
  for step in [-1, 1, 1, 1, 1, 1, -1] {
    job.leaf(step)
    days.push(Int(job.day))
  }

  expect days == [0, 1, 2, 3, 4, 4, 3]
}

test "the reason that a save failed goes once one has worked" {
  var job = job_with_unsaved_day([100])
  job.note_failed_save("the disk is full")
  expect job.why_unsaved == some("the disk is full")
  job.mark_saved()
  expect job.why_unsaved is none
}
