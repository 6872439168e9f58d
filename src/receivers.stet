// Chooses which receiver gives each moment its position.
import ./moments { Snapshot }
import ./sentence { Fix }
import ./station { GapSeconds, Receiver }

// `between_fixes` is a moment with no position in which nothing is wrong: the receiver that's in
// use just doesn't report every second.
pub type Choice = fix(Receiver, Fix) | between_fixes | no_fix

pub spec fn is_fair(choice: Choice, snapshot: Snapshot) -> Bool {
  match choice {
    :fix(:main, fix) => snapshot.main is :fix(said) and identical(fix, said)
    :fix(:backup, fix) =>
      snapshot.main is not :fix(_) and snapshot.backup is :fix(said) and identical(fix, said)
    :between_fixes =>
      snapshot.main is :silent or (snapshot.main is :no_fix(_) and snapshot.backup is :silent)
    :no_fix => snapshot.main is not :fix(_) and snapshot.backup is not :fix(_)
  }
}

// The receiver has a fix at each of these moments, at most a gap apart, and is silent in between.
pub spec fn is_pause(
  snapshots: [Snapshot],
  receiver: Receiver,
  gap: Int,
  from: Int,
  to: Int,
) -> Bool {
  0 <= from < to < snapshots.size
    and snapshots[from].word(receiver) is :fix(_)
    and snapshots[to].word(receiver) is :fix(_)
    and snapshots[to].at - snapshots[from].at <= gap * 1s
    and every between in from + 1..to { snapshots[between].word(receiver) is :silent }
}

pub spec fn is_pausing(snapshots: [Snapshot], receiver: Receiver, gap: Int, index: Int) -> Bool {
  any from in 0..index {
    any to in index + 1..snapshots.size { is_pause(snapshots, receiver, gap, from, to) }
  }
}

// A moment is passed over just when the main is pausing, or when neither receiver has a fix and the
// backup is. So a pause can't hide a lost fix, or keep the backup out for longer than a gap.
pub spec fn is_passed_over(snapshots: [Snapshot], gap: Int, index: Int) -> Bool {
  0 <= index < snapshots.size
    and (is_pausing(snapshots, :main, gap, index)
      or (snapshots[index].main is not :fix(_) and is_pausing(snapshots, :backup, gap, index)))
}

pub fn choose(snapshots: [Snapshot], gap: GapSeconds) -> List<Choice> {
  // A position is always that moment's own fix. It's the main receiver's if that has one, and the
  // backup's if the main says that it has none.
  claim result.size == snapshots.size
  claim every index, choice in result { is_fair(choice, snapshots[index]) }
  claim every index, choice in result {
    (choice is :between_fixes) == is_passed_over(snapshots, gap, index)
  }

  main_pauses = pauses(snapshots, :main, gap)
  backup_pauses = pauses(snapshots, :backup, gap)
  List.filled_by(snapshots.size, index => {
    choose_one(snapshots[index], main_pauses[index], backup_pauses[index])
  })
}

// Without the pauses, a backup that reports more often than the main would take over every other
// second, and the track would zigzag between the two aerials.
fn choose_one(snapshot: Snapshot, main_is_pausing: Bool, backup_is_pausing: Bool) -> Choice {
  match (snapshot.main, snapshot.backup) {
    (:fix(fix), _) => :fix(:main, fix)
    (:silent, _) if main_is_pausing => :between_fixes
    (_, :fix(fix)) => :fix(:backup, fix)
    (_, :silent) if backup_is_pausing => :between_fixes
    else => :no_fix
  }
}

// Marks the moments in which a receiver is silent between two fixes that are at most a gap apart.
fn pauses(snapshots: [Snapshot], receiver: Receiver, gap: GapSeconds) -> List<Bool> {
  claim result.size == snapshots.size
  claim every index, marked in result { marked == is_pausing(snapshots, receiver, gap, index) }

  var marks = List.filled(snapshots.size, false), last_fix: Size? = none
  for index, snapshot in snapshots {
    invariant every from in 0..index {
      (last_fix == from)
        == (snapshots[from].word(receiver) is :fix(_)
          and every between in from + 1..index { snapshots[between].word(receiver) is :silent })
    }

    invariant if last_fix is some(last) { last < index }

    match snapshot.word(receiver) {
      :fix(_) => {
        if last_fix is some(last) and snapshot.at - snapshots[last].at <= gap * 1s {
          for between in last + 1..index { marks[between] = true }
        }

        last_fix = index
      }
      :no_fix(_) => last_fix = none
      :silent => {}
    }
  }

  marks
}
