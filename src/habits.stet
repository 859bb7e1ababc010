// A foreman's habits, such as to skim whenever a room is ready for it, and to wait for that rather
// than start something that would run into the next morning.
import random { Rng }
import ./job { Job, Room }
import ./units { Labor, Minutes }

// Steps of one kind fit the same parts of the day, and are equally far from the end of their rooms.
pub data Kind { labor: Labor, pause: Minutes?, steps_after: Size }

pub fn kind_of(room: Room, step: Size) -> Kind {
  Kind {
    labor: room.steps[step].labor,
    pause: room.steps[step].longest_stop(),
    steps_after: room.steps.size - step - 1,
  }
}

// A step goes ahead of one that could start sooner, by up to `patience` working minutes. That holds
// only once `batch` rooms are at that kind of step, and then for as long as the crew keeps to it.
pub data Habit { patience: F64 = 0.0, batch: Size = 1 }

pub type Habits { by_kind: Map<Kind, Habit> }

// With these, the crew goes to whatever it can start soonest.
pub fn Habits.new() -> Habits { Habits { by_kind: Map() } }

pub fn Habits.of(self, kind: Kind) -> Habit { @by_kind.get(kind) else Habit {} }

pub fn Habits.set(edit self, kind: Kind, habit: Habit) { @by_kind[kind] = habit }

// The longer a coat with a pause is, the fewer chances it gets. So each is worth waiting for, by
// this share of its labor.
pub fn long_coats_first(job: Job, share: F64) -> Habits {
  var habits = Habits.new()
  for room in job.rooms {
    for step in room.done_count()..room.steps.size {
      kind = kind_of(room, step)
      habits.set(kind, Habit { patience: share * kind.unbroken_labor() })
    }
  }

  habits
}

fn Kind.unbroken_labor(self) -> F64 {
  if @pause is none { 0.0 } else { F64(@labor) }
}

// Draws new habits for one kind of step, for all the kinds at one stage, or for every stage.
pub fn Habits.vary(edit self, edit rng: Rng) {
  kinds = @by_kind.keys()
  chosen = rng.choice(kinds) else return
  longest = F64(kinds.map(kind => kind.labor).max() else chosen.labor)
  varied = match rng.below(4) {
    0 => kinds
    1 => kinds.filter(kind => kind.steps_after == chosen.steps_after)
    else => [chosen]
  }

  share = rng.float()
  var by_stage = Map<Size, Habit>()
  for kind in varied {
    habit = by_stage.get_or_insert_by(kind.steps_after, () => drawn_habit(longest, edit rng))
    @set(kind, Habit { ..habit, patience: habit.patience + share * kind.unbroken_labor() })
  }
}

fn drawn_habit(longest: F64, edit rng: Rng) -> Habit {
  batch = if rng.chance(0.3) { rng.between(2, 5) } else { 1 }
  Habit { patience: longest * rng.float() * rng.float(), batch }
}
