// Tasks that never overlap can't add up to more time than has passed.

import ../merge { work_done }

// Task `task` is under way in the hour that starts at `hour`, and ends by the deadline.
pub spec fn is_busy(time: [Int], finish: [Int], deadline: Int, task: Int, hour: Int) -> Bool {
  0 <= task < time.size
    and task < finish.size
    and finish[task] <= deadline
    and finish[task] - time[task] <= hour < finish[task]
}

// Those that end by the deadline start at 0 or later, and are done one at a time.
pub spec fn take_turns(time: [Int], finish: [Int], deadline: Int) -> Bool {
  finish.size == time.size and every task in 0..time.size {
    time[task] >= 0
      and (finish[task] > deadline or finish[task] >= time[task])
      and every other in 0..task {
        finish[task] > deadline
          or finish[other] > deadline
          or time[task] == 0
          or time[other] == 0
          or finish[task] <= finish[other] - time[other]
          or finish[other] <= finish[task] - time[task]
      }
  }
}

// A zone is back no sooner than its task is finished, so the same holds of `back_at`.
pub proof fn work_fits(time: [Int], finish: [Int], back_at: [Int], deadline: Int) {
  require take_turns(time, finish, deadline), deadline >= 0, back_at.size == time.size
  require every task in 0..time.size { finish[task] <= back_at[task] }
  claim work_done(time, back_at, deadline, time.size) <= deadline

  hours_fit(time, finish, deadline, deadline)
}

// The hours before `hour` that went on the first `count` tasks.
spec fn hours_worked(time: [Int], finish: [Int], deadline: Int, hour: Int, count: Int) -> Int {
  if not (0 < count <= time.size and count <= finish.size) { return 0 }
  task = count - 1
  worked = max(0, min(hour - (finish[task] - time[task]), time[task]))
  hours_worked(time, finish, deadline, hour, task)
    + if finish[task] <= deadline { worked } else { 0 }
}

proof fn hours_fit(time: [Int], finish: [Int], deadline: Int, hour: Int) {
  require take_turns(time, finish, deadline), hour >= 0
  claim hours_worked(time, finish, deadline, hour, time.size) <= hour

  if hour > 0 {
    hours_fit(time, finish, deadline, hour - 1)
    one_at_a_time(time, finish, deadline, hour - 1, time.size)
  }
}

proof fn one_at_a_time(time: [Int], finish: [Int], deadline: Int, hour: Int, count: Int) {
  require take_turns(time, finish, deadline), 0 <= count <= time.size
  claim hours_worked(time, finish, deadline, hour + 1, count)
    <= hours_worked(time, finish, deadline, hour, count)
      + if any task in 0..count { is_busy(time, finish, deadline, task, hour) } { 1 } else { 0 }

  if count > 0 { one_at_a_time(time, finish, deadline, hour, count - 1) }
}
