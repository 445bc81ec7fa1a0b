// The terms for the claims on offline machines. They check the code, so they're kept apart from it.
part of health

pub spec fn has_online_machine(health: Health, line: Line, stage: Stage) -> Bool {
  any machine in line.machines {
    machine.stage == stage and not health.offline.has(machine.name)
  }
}

// Each stage that had an online machine still has one, unless that has reached twice the limit.
pub spec fn keeps_last_machines(before: Health, after: Health, line: Line) -> Bool {
  every machine in line.machines {
    before.offline.has(machine.name)
      or has_online_machine(after, line, machine.stage)
      or streak_of(after, machine.name) >= 2 * line.breakages_in_a_row
  }
}

pub spec fn streak_of(health: Health, name: Str) -> Int { health.breakages.get(name) else 0 }
